// The deck as a table.
import fields
import icons { Icon }
import extra/data_table { DataTable }
import widgets/dialog
import widgets/toasts
import ../library
import ../parts/picture { Picture }
import ../rules/card { Card }
import ../rules/dates
import ./form { CardForm }

// A card as the table has it. The Dates column sorts by `year`, which isn't what she sees,
// so the search goes by `dates`.
pub data Listed {
  id: Int,
  title: Text,
  note: Text,
  dates: Text,
  year: Int,
  school: Text,
  standing: Text,
}

pub Listed is fields.Fields

fn listed_for(card: Card) -> Listed {
  Listed {
    id: card.id,
    title: card.title,
    note: card.note,
    dates: dates.write(card.span),
    year: card.span.from,
    school: card.school,
    standing: card.standing(library.margin).label,
  }
}

pub view Listing(is_editable: Bool) {
  var revising: Card? = none

  live columns = [
    data_table.column("title", "Card", also_shows: ["note", "dates"]),
    data_table.column("year", "Dates", searchable: false),
    data_table.column("school", "School", filter: true),
    data_table.column("standing", "Standing", filter: true),
  ] + if is_editable { [data_table.actions_column("Actions", width: 96)].list() } else { [] }

  live table = data_table.table(
    library.deck.cards.map(listed_for),
    listed => "{listed.id}",
    @columns,
    default_sort: "year",
  )

  <DataTable table={@table} label="Cards" empty="No cards yet. Add your first above.">
    view cell(listed, field) {
      card = library.deck.cards.first_where(it => it.id == listed.id) else return
      match field {
        "title" => <div class="named">
          <span class="thumb"><Picture card={card}/></span>
          <div><strong>{card.title}</strong><small>{card.note}</small></div>
        </div>
        "year" => <span class="dates">{listed.dates}</span>
        "school" => "{card.school}"
        "standing" => <span class="standing" data-tone={card.standing(library.margin)}>
          {listed.standing}
        </span>
        else => <div class="actions">
          <button class="ghost icon" aria-label="Edit {card.title}" on.click={@revising = card}>
            <Icon name={icons.pencil}/>
          </button>
          <button class="ghost icon" aria-label="Remove {card.title}" on.click={remove(card)}>
            <Icon name={icons.trash}/>
          </button>
        </div>
      }
    }
  </DataTable>
  if @revising is some(card) {
    <dialog.AlertDialog aria-label="Edit card" on.close={@revising = none}>
      <h2>"Edit card"</h2>
      <CardForm key={card.id} card={card} on.save={@revising = none}>
        <button class="primary">"Save"</button>
        <button type="button" on.click={@revising = none}>"Cancel"</button>
      </CardForm>
    </dialog.AlertDialog>
  }
}

action remove(card: Card) {
  overlap if running

  removed = library.remove(card)
  if await toasts.show_with_button("Removed {card.title}", "Undo") {
    library.restore(removed) catch problem {
      toasts.show("{card.title} can't be put back. {problem.message}", kind: :error)
    }
  }
}
