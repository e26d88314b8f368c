// Comments on a fit, which any of the project's members may add and read.
import json { Json }
import sql { Row }
import server/db { Page, Tx }
import server/http { Created, Request }
import server/row
import server/row_ids { Id }
import server/verbs { Verbs }
import ./access { Comments, Member }
import ./fields { Paging, Remark }
import ./fits

pub fn add_routes(edit router: http.Router<Text>) {
  router.change("POST /projects/:project/fits/:fit_id/comments", add_comment)
  router.query("GET /projects/:project/fits/:fit_id/comments", list_comments)
}

data NewComment is Json { body: Remark }
data Comment is Json, Row { id: Id<Comments>, author: Text, body: Text, written_at: Moment }

fn add_comment(member: Member, edit tx: Tx, fit_id: Int, new: NewComment) -> Created<Comment> {
  fit = fits.find_fit(member, edit tx, fit_id)
  Created(row.required(tx.execute_one<Comment>("""
    insert into {access.comments(member)} (fit_id, author, body)
    values ({fit.id}, {member.name}, {new.body}) returning *
    """)))
}

fn list_comments(
  member: Member,
  edit tx: Tx,
  request: Request,
  fit_id: Int,
  paging: Paging,
) -> Page<Comment> {
  wanted = fields.page(request, paging)
  fit = fits.find_fit(member, edit tx, fit_id)
  tx.page<Comment>(access.comments(member).where("fit_id = {fit.id}"), "id", wanted)
}
