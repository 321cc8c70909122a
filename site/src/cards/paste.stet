// Adding many cards at once, from pasted text or a file.
import uploads
import widgets/dialog
import widgets/toasts
import ../library
import ../rules/card_list { Item }

const example = """
  The Arnolfini Portrait; 1434; Early Netherlandish
  Sistine Chapel ceiling; 1508–12; High Renaissance
  The Dutch Golden Age; 17th century
  """

const problems_shown = 5

// This outlasts the dialog, so that a line stays until she has added it or deleted it.
var text = ""

// What adding a list would do. `ready` is how many cards it would make, and `left_out` how many of
// the box's lines would make none.
data Preview {
  items: List<Item> = [],
  ready: Int = 0,
  left_out: Int = 0,
  problems: List<Text> = [],
  joins: List<Text> = [],
}

fn preview(list: Str) -> Preview {
  items = card_list.read(list) catch error { return Preview { problems: ["{error}"] } }
  var trial = copy library.deck, found = Preview { items }
  for i, problem in trial.add_all(items) {
    item = items[i]
    if problem is some(it) {
      found.left_out += 1 + item.breaks
      found.problems.push("{whereabouts(item)}: {it.message}")
    } else {
      found.ready += 1
      if item.breaks > 0 { found.joins.push("{whereabouts(item)} make one card.") }
    }
  }

  found
}

fn whereabouts(item: Item) -> Text {
  match item.breaks {
    0 => "Line {item.number}"
    1 => "Lines {item.number} and {item.number + 1}"
    else => "Lines {item.number} to {item.number + item.breaks}"
  }
}

pub view PasteDialog(on.close) {
  var is_file_unreadable = false
  live found = preview(@text)

  action open_file(file: File) {
    queue if running

    contents = await Files.read_text(file)
    @is_file_unreadable = contents is none
    list = contents else return
    if @text.is_blank() or await agrees_to_replace() { @text = list }
  }

  fn add() {
    items = copy @found.items
    problems = library.add_all(items)
    var left_out = List<Text>()
    for i, written in card_list.as_written(@text, items) {
      if problems[i] is not none { left_out.push(written) }
    }

    @text = left_out.join("\n")
    added = items.size - left_out.size
    toasts.show("Added {added.with_noun("card", "cards")}", kind: :success)
    on.close()
  }

  <dialog.AlertDialog class="paste" aria-label="Paste a list" on.close={on.close()}>
    <h2>"Paste a list"</h2>
    <form on.submit={add()}>
      <label>
        "One card to a line"
        <textarea
          aria-label="List"
          placeholder={example}
          value={edit @text}
          on.input={@is_file_unreadable = false}
        ></textarea>
        <small>
          "Title, dates, school and note, with semicolons, tabs or commas between them."
        </small>
      </label>
      if @is_file_unreadable {
        <p class="alert danger" role="alert">
          "That file isn't UTF-8 text. Save it as CSV UTF-8, or paste its cells."
        </p>
      }
      if not @found.problems.is_empty() { <Problems found={@found}/> }
      if not @found.joins.is_empty() {
        // Nothing shows these once they're added, so none is left off the list.
        <div class="alert joins" role="status" tabindex="0">
          for i, join in @found.joins key i { <span>{join}</span> }
        </div>
      }
      <footer>
        <button class="primary" disabled={@found.ready == 0}>
          "Add {@found.ready.with_noun("card", "cards")}"
        </button>
        <uploads.FileButton
          accept=".csv,.tsv,.txt"
          multiple={false}
          on.files={for file in value { open_file(file) }}
        >
          "Open a file"
        </uploads.FileButton>
        <button type="button" on.click={on.close()}>"Cancel"</button>
      </footer>
    </form>
  </dialog.AlertDialog>
}

fn agrees_to_replace() -> Bool {
  await dialog.confirm(
    "Replace your list with this file?",
    accept: "Replace it",
    decline: "Keep my list",
    is_destructive: true,
  )
}

view Problems(found: Preview) {
  <div class="alert warning problems" role="status">
    <strong>
      if found.ready == 0 {
        "Nothing here can be added yet."
      } else {
        "{found.left_out.with_noun("line", "lines")} will be left out."
      }
    </strong>
    for i, problem in found.problems.first_items(problems_shown) key i { <span>{problem}</span> }
  </div>
}
