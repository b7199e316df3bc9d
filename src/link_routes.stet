// The routes that bring in links from before the service. They read the body late, so that someone
// who may not import gets 403 whatever they send.
import json { Json }
import server/http { Later, Request, Response, SignedIn }
import server/verbs { Verbs }
import ./access
import ./limits
import ./links { ImportPreview, Row }
import ./state { database }

pub fn add_routes(edit router: http.Router<Text>) {
  router.with(limits.for_importing, group => {
    group.read("POST /_api/links/preview", preview)
    group.write("POST /_api/links", confirm)
  })
}

type Rows = List<Row> where 1 <= it.size <= 2_000

data ProposedLinks is Json { links: Rows }

fn preview(caller: SignedIn<Text>, request: Request, body: Later<ProposedLinks>) -> ImportPreview {
  by = access.reader(caller)
  database.read(request, state => {
    access.permit_importing(state, by)
    links.preview(state, by, body.read().links)
  })
}

data ConfirmedLinks is Json { links: Rows, token: Text }

fn confirm(caller: SignedIn<Text>, request: Request, body: Later<ConfirmedLinks>) -> Response {
  database.write(request, caller, (state, tx) => {
    access.permit_importing(state, access.actor(tx))
    new = body.read()
    http.json_of(200, links.confirm(edit state, access.actor(tx), new.links, new.token))
  })
}
