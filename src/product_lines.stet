// The equipment maker's product lines. Managers add them, and every account can read them.
import error
import json { Json }
import server/db { Page, Tx }
import server/http { Created, SignedIn, Staff }
import server/verbs { Verbs }
import ./access { ProductLine }
import ./inputs { Name, Paging }

pub fn add_routes(edit router: http.Router<Text>) {
  router.read("GET /product-lines", list_lines)
  router.change("POST /product-lines", add_line)
}

fn list_lines(_: SignedIn<Text>, paging: Paging) -> Page<ProductLine> {
  db.page<ProductLine>(access.product_lines(), "id", paging.page())
}

data NewLine is Json { name: Name }

fn add_line(manager: Staff<Text>, edit tx: Tx, new: NewLine) -> Created<ProductLine> {
  added = tx.execute_one<ProductLine>("""
    insert into {access.editable_product_lines(manager)} (name) values ({new.name})
    on conflict (name) do nothing returning *
    """)
  Created(added else fail error.conflict("A product line has that name.", code: "name_taken"))
}
