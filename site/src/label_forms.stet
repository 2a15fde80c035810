// The forms in which an owner, or whoever reports it, describes a container.
import editing { Draft }
import icons { Icon }
import widgets/dialog
import ../../share/labels { Color, Label, Shape, Shelf }
import ../../src/cards { Card }
import ../../src/containers
import ../../src/reports
import ./drawing { Drawing }
import ./layout { Field }

pub view AddButton() {
  var is_open = false

  <button class="primary" on.click={@is_open = true}>
    <Icon name={icons.plus}/>"Add a container"
  </button>
  if @is_open {
    <AddDialog is_report={false} on.close={@is_open = false}/>
  }
}

pub view ReportButton() {
  var is_open = false

  <button on.click={@is_open = true}><Icon name={icons.flag}/>"Report unlisted food"</button>
  if @is_open {
    <AddDialog is_report={true} on.close={@is_open = false}/>
  }
}

view AddDialog(is_report: Bool, on.close) {
  var draft = Draft<Label>.blank()

  <dialog.Dialog
    aria-label={if is_report { "New report" } else { "New container" }}
    on.close={on.close()}
  >
    <form
      edits={edit @draft}
      key={if is_report { 2 } else { 1 }}
      on.submit={
        _ = if is_report {
          await Server.reports.add(form)
        } else {
          await Server.containers.add(form)
        }
        form.reset()
        await on.close()
      }
    >
      if is_report {
        <h2>"What has nobody listed?"</h2>
        <p class="muted">
          "Check that it isn't listed already. Everyone will be asked if it's theirs, but not told who reported it."
        </p>
      } else {
        <h2>"What are you leaving in the fridge?"</h2>
      }
      <LabelFields label={edit @draft} is_report={is_report}/>
      <footer>
        <button type="button" on.click={on.close()}>"Cancel"</button>
        <button class="primary">
          if is_report { "Report it" } else { "Put it in" }
        </button>
      </footer>
    </form>
  </dialog.Dialog>
}

pub view EditDialog(card: Card, on.close) {
  var draft = Draft.of(card.label)

  <dialog.Dialog aria-label="Edit container" on.close={on.close()}>
    <form
      edits={edit @draft}
      key={card.id}
      on.submit={
        await Server.containers.relabel(card.id, form)
        await on.close()
      }
    >
      <h2>"Edit {card.label.food}"</h2>
      <LabelFields label={edit @draft}/>
      <footer>
        <button type="button" on.click={on.close()}>"Cancel"</button>
        <button class="primary">"Save"</button>
      </footer>
    </form>
  </dialog.Dialog>
}

view LabelFields(edit label: Draft<Label>, is_report: Bool = false) {
  <Field
    label="What's in it"
    value={edit @label.food}
    placeholder="Lentil curry"
    required
    autofocus
  />
  <fieldset>
    <legend>"Container"</legend>
    <div class="shapes">
      for shape in Shape.all {
        <label class="choice">
          <input type="radio" aria-label={shape.title} value={shape} checked={edit @label.shape}/>
          <Drawing shape={shape} color={@label.color.value() else :blue}/>
          {shape.title}
        </label>
      }
    </div>
  </fieldset>
  <fieldset>
    <legend>"Color"</legend>
    <div class="colors">
      for color in Color.all {
        <label class="choice swatch" title={color.title} style.background-color={color.paint}>
          <input type="radio" aria-label={color.title} value={color} checked={edit @label.color}/>
        </label>
      }
    </div>
  </fieldset>
  <label>
    "Where"
    <select value={edit @label.shelf}>
      for shelf in Shelf.all { <option value={shelf.name}>{shelf.title}</option> }
    </select>
  </label>
  <Field
    label="Note (optional)"
    value={edit @label.note}
    placeholder={if is_report { "Behind the milk" } else { "My initials are on the lid" }}
  />
}
