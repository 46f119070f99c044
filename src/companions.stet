// How companions find one another, to inspect a parcel together.
import ../share/contact { Contact }
import ./access
import ./access { Viewer }
import ./account
import ./state { State }

pub data Companion { name: Text, contact: Contact }

pub fn companion(db: State, me: Viewer, id: Str) -> Companion {
  Companion { name: account.name_of(db, id), contact: access.contact_of(db, me, id) }
}
