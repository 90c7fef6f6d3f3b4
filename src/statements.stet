// Reading the statement of a trip that one has left, or been removed from.
import server/backend { User }
import ./access
import ./state { State }
import ./statement_contents { Statement }

export query one(user: User, db: State, trip_id: Text) -> Statement {
  access.statement_for(db, user.id, trip_id)
}

export query mine(user: User, db: State) -> List<Statement> { access.statements(db, user.id) }
