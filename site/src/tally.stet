// The bill at the end of a meal.
import fields
import extra/data_table
import widgets/dialog
import ./bowls { Serving }
import ./chips { Chips }
import ./division
import ./game
import ./keyboard
import ./meal { Meal }
import ./records

table verdict(points: Int) -> Str {
  0           => "Well, it's soup now"
  1..=799     => "Kitchen helper"
  800..=1499  => "Home cook"
  1500..=2199 => "Night market favorite"
  2200..=2999 => "Head chef"
  else        => "Dumpling legend"
}

pub view Tally(finished: Meal) {
  live points = finished.bowls.points()
  live best = records.best(finished.heat)

  <dialog.AlertDialog
    class="tally"
    aria-label="The tally"
    on.keydown={keyboard.ignore_if_held(event)}
    on.close={game.leave()}
  >
    <hgroup>
      <h2>{verdict(@points)}</h2>
      <p>
        if game.is_new_best {
          "That's your best meal yet on {finished.heat.label}!"
        } else if @best > 0 {
          "Your best on {finished.heat.label} is {@best.with_commas()}."
        } else {
          "A bowl needs six dumplings before it can score."
        }
      </p>
    </hgroup>
    <dl>
      <div class="major"><dt>"Points"</dt><dd>{@points.with_commas()}</dd></div>
      <div class="major"><dt>"Burst skins"</dt><dd>{finished.burst_skins}</dd></div>
      <div><dt>"Bowls served"</dt><dd>{finished.bowls.served.size}</dd></div>
      <div><dt>"Left unserved"</dt><dd>{finished.bowls.unserved_count()}</dd></div>
      <div><dt>"Orders filled"</dt><dd>{finished.bowls.orders_filled()}</dd></div>
      <div><dt>"Orders missed"</dt><dd>{finished.bowls.orders.missed}</dd></div>
    </dl>
    <div class="row">
      <button class="primary" autofocus on.click={game.start(finished.heat)}>"Cook another"</button>
      <button on.click={game.leave()}>"Change the heat"</button>
    </div>
    if not finished.bowls.served.is_empty() { <Bill servings={finished.bowls.served}/> }
  </dialog.AlertDialog>
}

pub data BillLine { index: Int, guest: Text, points: Int }
pub BillLine is fields.Fields

view Bill(servings: List<Serving>) {
  live lines = List.filled_by(servings.size, index => {
    BillLine { index, guest: servings[index].guest.label, points: servings[index].points() }
  })

  live columns = [
    data_table.column("guest", "Guest", sortable: false),
    data_table.column("division", "Best division", sortable: false, has_data: false),
    data_table.column("points", "Points", numeric: true),
  ]
  live bill = data_table.table(@lines, line => "{line.index}", @columns)

  <data_table.Table table={@bill} label="Bowls served" cards={false}>
    view cell(line, field) {
      if field == "division" {
        <Division serving={servings[line.index]}/>
      } else {
        {@bill.cell_text(line, field)}
      }
    }
  </data_table.Table>
}

view Division(serving: Serving) {
  unscored = division.left_out(serving.morsels, serving.combinations)

  <ul>
    for combination in serving.combinations key combination.places {
      <li>
        <Chips morsels={division.morsels_at(serving.morsels, combination.places)}/>
        <span>"{combination.kind.label} " <small>"+{combination.points}"</small></span>
      </li>
    }
    if not unscored.is_empty() {
      <li class="unscored"><Chips morsels={unscored}/><span>"No points"</span></li>
    }
    if serving.has_filled_order() {
      <li class="earned"><span>"Order " <small>"+{serving.bonus}"</small></span></li>
    }
  </ul>
}
