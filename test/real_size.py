#!/usr/bin/env python3
"""Runs two copies of the built program on one database: the largest uploads and some misleading
ones, checked against Python's own regression, and then a team that corrects, fits, adopts and
restores on one well at once."""
import json
import math
import os
import random
import statistics
import subprocess
import time
import urllib.error
import urllib.request
from concurrent.futures import ThreadPoolExecutor

PORTS = [int(os.environ["PORT"]) + copy for copy in range(2)]
RATE, DISTANCE = 0.02, 40.0


def call(token, method, path, body=None, copy=0):
    request = urllib.request.Request(
        f"http://127.0.0.1:{PORTS[copy]}{path}",
        data=None if body is None else json.dumps(body).encode(),
        method=method,
        headers={"content-type": "application/json"},
    )
    if token:
        request.add_header("authorization", f"Bearer {token}")
    try:
        reply = urllib.request.urlopen(request, timeout=60)
    except urllib.error.HTTPError as refusal:
        reply = refusal
    text = reply.read()
    return reply.status, json.loads(text) if text.startswith(b"{") else None


def expect(status, *request):
    got, body = call(*request)
    assert got == status, (request[1:3], got, body)
    return body


def wait_until_up(copy):
    for _ in range(600):
        try:
            if call(None, "GET", "/healthz", copy=copy)[0] == 200:
                return
        except OSError:
            pass
        time.sleep(0.1)
    raise TimeoutError("the server didn't start")


def noisy_upload(count, interval):
    rng = random.Random(count)
    times = [interval * (n + 1 + rng.random() / 10) for n in range(count)]
    readings = [
        {"elapsed_s": t, "drawdown_m": 0.5 * math.log10(t / 10) + rng.gauss(0, 0.005)} for t in times
    ]
    return {"pumping_rate_m3_s": RATE, "distance_m": DISTANCE, "readings": readings}


def reference(readings):
    """Returns the transmissivity, the storativity and each reading's u."""
    slope, intercept = statistics.linear_regression(
        [math.log(r["elapsed_s"]) for r in readings], [r["drawdown_m"] for r in readings]
    )
    transmissivity = RATE / (4 * math.pi * slope)
    storativity = 2.25 * transmissivity * math.exp(-intercept / slope) / DISTANCE**2
    us = [DISTANCE**2 * storativity / (4 * transmissivity * r["elapsed_s"]) for r in readings]
    return transmissivity, storativity, us


def reference_quality(readings, first, last):
    """Returns each reading's residual and u, and the window's measures and warnings."""

    def line(points):
        return statistics.linear_regression(
            [math.log10(r["elapsed_s"]) for r in points], [r["drawdown_m"] for r in points]
        )

    points = readings[first - 1 : last]
    slope, intercept = line(points)
    transmissivity, storativity, _ = reference(points)
    residuals = [r["drawdown_m"] - intercept - slope * math.log10(r["elapsed_s"]) for r in readings]
    us = [DISTANCE**2 * storativity / (4 * transmissivity * r["elapsed_s"]) for r in readings]
    from_s, to_s = points[0]["elapsed_s"], points[-1]["elapsed_s"]
    shared = next(i for i, r in enumerate(points) if r["elapsed_s"] ** 2 >= from_s * to_s)
    shared = min(shared, len(points) - 2)

    log_cycles = math.log10(to_s / from_s)
    scatter = math.sqrt(statistics.fmean(r**2 for r in residuals[first - 1 : last])) / slope
    bend = (line(points[shared:])[0] - line(points[: shared + 1])[0]) / slope
    early_gap = next(residual for residual, u in zip(residuals, us) if u <= 0.1) / slope
    applies = {
        "short_span": log_cycles < 0.5,
        "scattered": scatter > 0.1,
        "bent": not -0.2 <= bend <= 0.2,
        "misses_early": not -0.1 <= early_gap <= 0.1,
        "odd_storativity": not 1e-7 <= storativity <= 0.5,
    }
    warnings = [name for name, does in applies.items() if does]
    measures = {"log_cycles": log_cycles, "scatter": scatter, "bend": bend, "early_gap": early_gap}
    return residuals, us, measures, warnings


def try_and_save(token, well, upload, readings, first, last):
    """Checks a trial against the reference, and against saving. Returns the fit, if it's saved."""
    path = f"{well}/uploads/{upload}/trial?first_reading={first}&last_reading={last}"
    status, trial = call(token, "GET", path)
    if status == 422:
        assert trial == expect(422, token, "POST", f"{well}/fits", window(upload, first, last))
        return None

    assert status == 200, (status, trial)
    fit = expect(201, token, "POST", f"{well}/fits", window(upload, first, last))
    assert all(fit[part] == trial[part] for part in ["line", "largest_u", "quality"])

    residuals, us, measures, warnings = reference_quality(readings, first, last)
    quality = trial["quality"]
    assert (quality["warnings"], quality["warning_count"]) == (warnings, len(warnings)), quality
    for name, measure in measures.items():
        assert math.isclose(quality[name], measure, abs_tol=1e-9), (name, quality, measure)

    assert len(trial["readings"]) == len(readings)
    for i, shown in enumerate(trial["readings"]):
        assert math.isclose(shown.pop("residual_m"), residuals[i], abs_tol=1e-9)
        assert math.isclose(shown.pop("u"), us[i], rel_tol=1e-9)
        assert shown == {"number": i + 1, **readings[i]}
    return fit


def window(upload, first, last):
    return {"upload": upload, "first_reading": first, "last_reading": last}


def largest_upload(token, well):
    count = 100_000
    expect(400, token, "POST", f"{well}/uploads", noisy_upload(count + 1, 1))
    upload = noisy_upload(count, 1)
    in_order = list(upload["readings"])
    random.Random(1).shuffle(upload["readings"])
    expect(201, token, "POST", f"{well}/uploads", upload)
    expect(200, token, "POST", f"{well}/uploads", {**upload, "readings": in_order})
    refused = expect(409, token, "POST", f"{well}/uploads", {**upload, "readings": in_order[:-1]})
    assert (refused["code"], refused["current_upload"]) == ("upload_conflict", 1)
    stored = expect(200, token, "GET", f"{well}/uploads/1")["readings"]
    assert stored == [{"number": i + 1, **reading} for i, reading in enumerate(in_order)]

    rejected = expect(422, token, "POST", f"{well}/fits", window(1, 1, count))
    late = next(i + 1 for i, u in enumerate(reference(in_order)[2]) if u <= 0.01)
    earliest = next(n for n in range(late, count) if reference(in_order[n - 1 :])[2][0] <= 0.01)
    assert rejected["earliest_kept"]["number"] == earliest, (rejected, earliest)

    assert try_and_save(token, well, 1, in_order, 1, count) is None
    fit = try_and_save(token, well, 1, in_order, 601, count)
    transmissivity, storativity, us = reference(in_order[600:])
    assert math.isclose(fit["line"]["transmissivity_m2_s"], transmissivity, rel_tol=1e-9)
    assert math.isclose(fit["line"]["storativity"], storativity, rel_tol=1e-9)
    assert math.isclose(fit["largest_u"], max(us), rel_tol=1e-9)


def hardest_rejections(token, well):
    """In each of these, fitting every start in turn would take far longer than a request may."""
    count = 100_000

    def send(points):
        readings = [{"elapsed_s": t, "drawdown_m": drawdown} for t, drawdown in points]
        upload = {"pumping_rate_m3_s": RATE, "distance_m": DISTANCE, "readings": readings}
        upload["corrects"] = expect(200, token, "GET", well)["current_upload"]
        return expect(201, token, "POST", f"{well}/uploads", upload)["current_upload"], readings

    def named_for(upload, last):
        named = expect(422, token, "POST", f"{well}/fits", window(upload, 1, last))["earliest_kept"]
        if named is None:
            return None
        ends = named["number"], named["last_reading"]
        expect(201, token, "POST", f"{well}/fits", window(upload, *ends))
        return ends

    # The curve straightens so slowly that thousands of starts suit the trial line and not their own.
    upload, readings = send((t, math.log10(1 + t / 1000)) for t in range(1, count + 1))
    for last in [count, 40_000]:
        first, end = named_for(upload, last)
        assert end == count
        assert reference(readings[first - 1 :])[2][0] <= 0.01 < reference(readings[first - 2 :])[2][0]

    # This one never straightens, and the next levels off, so that its late windows have no line.
    upload, _ = send((t, math.log10(t) + t / 1000) for t in range(1, count + 1))
    assert named_for(upload, 3) is None
    upload, _ = send((t, math.log10(min(t, 50))) for t in range(1, count + 1))
    assert named_for(upload, 3) is None

    # The pump stops after 80,000 readings, and the rest are its recovery.
    stop = 80_000
    upload, readings = send(
        (t, math.log10((1 + t / 10) / (1 + max(t - stop, 0) / 10))) for t in range(1, count + 1)
    )
    first, end = named_for(upload, 100)
    assert end == stop
    assert reference(readings[first - 1 : stop])[2][0] <= 0.01 < reference(readings[first - 2 : stop])[2][0]

    # This never straightens and then drops, so all three ends are tried, each on nearly every reading.
    upload, _ = send((t, math.log10(t) + min(t, 2 * count - 2 - t) / 1000) for t in range(1, count + 1))
    assert named_for(upload, count - 2) is None

    # These times are so close that rounding spoils the line from most of them. The last ten are
    # far enough apart, so some window has to be named.
    crowded = [1e9 + n / 2**23 for n in range(count - 13)] + [1e9 + n / 100 for n in range(2, 12)]
    upload, _ = send([(t, math.log10(t)) for t in [1, 2, 3]] + [(t, 90 + math.log10(t)) for t in crowded])
    assert named_for(upload, 3) is not None


def boundaries(token, well):
    """Noisy curves that a barrier steepens or a river flattens, which between them get every warning."""
    rng, seen = random.Random(2), set()
    for number in range(1, 41):
        times = sorted(10 ** rng.uniform(1, 5.5) for _ in range(16))
        boundary, noise_m = rng.uniform(-0.9, 1), rng.choice([0.001, 0.03])
        readings = []
        for t in times:
            cycles = math.log10(1 + t / 5) + boundary * math.log10(1 + t / 5000)
            readings.append({"elapsed_s": t, "drawdown_m": 0.5 * cycles + rng.gauss(0, noise_m)})

        upload = {"pumping_rate_m3_s": RATE, "distance_m": DISTANCE, "readings": readings}
        expect(201, token, "POST", f"{well}/uploads", {**upload, "corrects": number - 1 or None})
        for first in range(4, 15):
            if fit := try_and_save(token, well, number, readings, first, rng.randint(first + 2, 16)):
                seen.update(fit["quality"]["warnings"] or ["none"])
    assert len(seen) == 6, seen


def busy_well(token, well):
    workers, rounds = 6, 10

    def correct(upload, seen, copy):
        """Sends the upload again after each conflict, and returns the number that it gets."""
        status, reply = call(token, "POST", f"{well}/uploads", {**upload, "corrects": seen}, copy)
        if status == 201:
            assert reply["current_upload"] == (seen or 0) + 1, (seen, reply)
            return reply["current_upload"]
        assert (status, reply["code"]) == (409, "upload_conflict"), (status, reply)
        assert reply["current_upload"] > (seen or 0), (seen, reply)
        return correct(upload, reply["current_upload"], copy)

    def work(worker):
        copy, number = worker % 2, None
        for turn in range(rounds):
            number = correct(noisy_upload(20, 300 + worker * rounds + turn), number, copy)
            status, reply = call(token, "POST", f"{well}/fits", window(number, 4, 20), copy)
            if status == 201:
                status, reply = call(token, "PUT", f"{well}/adoption", {"fit_id": reply["id"]}, copy)
            assert status == 200 or reply.get("code") == "outdated_upload", (status, reply)

            adopted = expect(200, token, "GET", "/fits?filter=is_adopted", None, copy)["items"]
            assert len(adopted) <= 1 and all(fit["is_current"] for fit in adopted), adopted

    with ThreadPoolExecutor(workers) as pool:
        list(pool.map(work, range(workers)))
    assert expect(200, token, "GET", well)["current_upload"] == workers * rounds


def busy_restoring(token, well):
    """Each call has to swap two adoptions once. Their reasons are as long as any can be."""
    expect(201, token, "POST", f"{well}/uploads", noisy_upload(100_000, 1))
    reasons = {}
    for first, letter in [(1001, "💧"), (2001, "🪨")]:
        fit_id = expect(201, token, "POST", f"{well}/fits", window(1, first, 100_000))["id"]
        reasons[fit_id] = letter * 4000
        choice = {"fit_id": fit_id, "reason": reasons[fit_id]}
        adopted = expect(200, token, "PUT", f"{well}/adoption", choice)

    def restore(turn):
        restored = expect(200, token, "POST", f"{well}/adoption/restore", None, turn % 2)
        assert restored["adoption_reason"] == reasons[restored["adopted_fit_id"]]
        return restored["adopted_fit_id"]

    with ThreadPoolExecutor(6) as pool:
        assert sorted(pool.map(restore, range(60))) == sorted([*reasons] * 30)
    assert expect(200, token, "GET", well) == adopted


def main():
    for copy in range(2):
        wait_until_up(copy)
    login = {"name": "ann", "password": "correct horse battery"}
    token = expect(201, None, "POST", "/accounts", login)["token"]
    project = expect(201, token, "POST", "/projects", {"name": "Dalem"})["id"]
    wells = f"/projects/{project}/wells"
    for scene in [largest_upload, hardest_rejections, boundaries, busy_well, busy_restoring]:
        well = expect(201, token, "POST", wells, {"name": scene.__name__, "aquifer": "Sand"})
        scene(token, f"{wells}/{well['id']}")


servers = [
    subprocess.Popen([os.environ["PROGRAM"]], env={**os.environ, "PORT": str(port)}) for port in PORTS
]
try:
    main()
finally:
    for server in servers:
        server.terminate()
        server.wait()
