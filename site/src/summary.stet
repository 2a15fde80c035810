// How a container is introduced in a list or a dialog.
import ../../share/labels { Label }
import ./drawing { Drawing }

// The children go under the container's description.
pub view Summary(label: Label, children: view()) {
  <div class="summary">
    <Drawing shape={label.shape} color={label.color}/>
    <div>
      <h3>{label.food}</h3>
      <p class="muted">"{label.looks()} · {label.shelf.title}"</p>
      if not label.note.is_blank() { <p class="muted">"“{label.note}”"</p> }
      children()
    </div>
  </div>
}
