// A companion's name, and how to find them.
import avatar { Avatar }
import ../../share/contact { international }
import ../../share/typed { isolated }
import ../../src/companions { Companion }

pub view CompanionLine(companion: Companion, children: view()) {
  live reach = companion.contact

  <div class="companion">
    <Avatar name={companion.name}/>
    <div>
      <strong>{isolated(companion.name)}</strong>
      children()
      <small class="row muted">
        if not @reach.room.is_blank() { <span>{isolated(@reach.room)}</span> }
        if international(@reach.phone) is some(number) {
          // The link's country can be a guess, so this is the number as they wrote it.
          <span>{@reach.phone}</span>
          <a href="https://wa.me/{number}" target="_blank">"WhatsApp"</a>
        }
      </small>
    </div>
  </div>
}
