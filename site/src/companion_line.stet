// A companion's name, and how to find them.
import avatar { Avatar }
import ../../share/contact { international }
import ../../src/companions { Companion }

pub view CompanionLine(companion: Companion, children: view()) {
  live reach = companion.contact

  <div class="companion">
    <Avatar name={companion.name}/>
    <div>
      <strong>{companion.name}</strong>
      children()
      <small class="row muted">
        if not @reach.room.is_blank() { <span>{@reach.room}</span> }
        if not @reach.phone.is_blank() {
          <a href="https://wa.me/{international(@reach.phone)}" target="_blank">"WhatsApp"</a>
        }
      </small>
    </div>
  </div>
}
