// What every list's request and reply have in common.
import json { Json }
import server/http
import server/store

pub type PageSize = Int where 1 <= it <= 200

pub data Paging is http.Query { from: Text = "", limit: PageSize = 50 }

pub fn respond<T: Json + Owned>(page: store.Page<T>) -> http.Response {
  http.json(200, json.object().put("items", page.items).put("next", page.next).finish())
}
