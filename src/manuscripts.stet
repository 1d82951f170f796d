// The books that are being put back together.
import server/backend { User }
import ./records { Manuscript }
import ./state { State }

pub type ManuscriptDetails = records.ManuscriptDetails

pub data Overview { key id: Int, details: ManuscriptDetails }

export query list(_user: User, db: State) -> List<Overview> {
  db.manuscripts.all().map(row => Overview { id: row.key(), details: row.value().details })
}

export mutation add(user: User, edit db: State, details: ManuscriptDetails) -> Int {
  db.last_manuscript_id += 1
  db.manuscripts.insert(db.last_manuscript_id, Manuscript { details, added_by: user.id })
  db.last_manuscript_id
}
