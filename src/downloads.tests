import server/scenarios { TestClient, anonymous }
import ./account { joined, signed_in }
import ./fixtures { add_leaves, establish, propose }
import ./main { play }

with scenarios

// Returns the given columns of each row below the headings.
pub fn cells(client: TestClient, path: Str, columns: [Int]) -> List<Text> {
  rows = csv.rows(client.get(path).body, ',')
  rows[1..].map(row => columns.map(i => copy row[i]).join("|"))
}

test "the spreadsheets give each leaf's place within its own run, and every claim" {
  play(() => {
    ed = signed_in("admin")
    _ = add_leaves(ed, "B A C D E")
    establish(ed, [(3, 2, 4), (1, 4, 1)])
    _ = propose(joined("ann"), 5, 3, 2)
    expect cells(ed, "/downloads/1/leaves.csv", [0, 4, 5])
      == ["A|C|4", "B|B|0", "C|C|0", "D|B|1", "E||"]
    expect cells(ed, "/downloads/1/claims.csv", [0, 1, 2, 3, 4, 8, 9])
      == ["1|Accepted|C|A|4|Admin|1", "2|Accepted|B|D|1|Admin|1", "3|Open|E|C|2|ann|2"]

    for name in ["leaves", "claims"] {
      expect anonymous().get("/downloads/1/{name}.csv").status() == 401
      expect ed.get("/downloads/2/{name}.csv").status() == 404
    }
  })
}
