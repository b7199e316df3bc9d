// The routes that are only for departments.
import json { Json }
import unicode
import server/http { Created, Reply, Request, Response, Staff }
import server/verbs { Verbs }
import ./departments
import ./state { database }
import ./views

pub fn add_routes(edit router: http.Router<Text>) { router.write("POST /_api/departments", create) }

type DepartmentName = Text where not unicode.trim(it).is_empty(), "can't be blank"

data NewDepartment is Json { name: DepartmentName }

fn create(admin: Staff<Text>, request: Request, new: NewDepartment) -> Response {
  database.write(request, admin, (state, tx) => {
    id = tx.new_id()
    departments.add(edit state, id, new.name)
    Created(views.record(state, id)).respond()
  })
}
