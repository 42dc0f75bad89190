// The full rules. The prices come from the same table that scores the bowls.
import fields
import extra/data_table
import widgets/dialog
import widgets/shortcuts
import ./chips { Chips }
import ./combinations { Kind, Morsel }
import ./dumpling { Heat }
import ./keyboard
import ./orders { bonus_rise, burst_cost, highest_bonus, lowest_bonus }

table example(kind: Kind) -> Str {
  :pair         => "4 4"
  :three_alike  => "4 4 4"
  :four_alike   => "4 4 4 4"
  :five_alike   => "4 4 4 4 4"
  :six_alike    => "4 4 4 4 4 4"
  :run_of_three => "2 3 4"
  :run_of_four  => "2 3 4 5"
  :run_of_five  => "2 3 4 5 6"
  :run_of_six   => "1 2 3 4 5 6"
  :ten          => "1 3 6"
  :twenty_one   => "4 5 6 6"
}

pub view Help(on.close) {
  <dialog.Dialog
    class="help"
    aria-label="How to play"
    on.keydown={keyboard.ignore_if_held(event)}
    on.close={on.close()}
  >
    <div class="row">
      <h2>"How to play"</h2>
      <button class="primary end" on.click={on.close()}>"Got it"</button>
    </div>
    <div class="columns">
      <div><Rules/><Orders/></div>
      <div><Prices/><Keys/></div>
    </div>
  </dialog.Dialog>
}

view Rules() {
  fours = [Morsel { face: 4, stars: 2 }, Morsel { face: 4, stars: 3 }]

  <p>
    <b>"The pot."</b>
    " A dumpling comes back from each dive rerolled, and with one more star. At three, four or five"
    " stars its seam splits, and you have until the red ring runs out to save it."
  </p>
  <p>
    <b>"The ladle."</b>
    " It takes all that glows when you let go, and has to be tipped before it can scoop again."
    " What doesn't fit in a bowl starts that guest's next one."
  </p>
  <p>
    <b>"Stirring."</b>
    " Press Stir or S, as often as you like, and all the dumplings that are up take their next dive"
    " at once. But one that has had its last dive is overcooked: its seam splits, and it bursts"
    " within two and a half seconds unless you scoop it."
  </p>
  <p>
    <b>"The bowls."</b>
    " Only a full bowl of six scores. It's divided into whichever combinations pay best, using each"
    " dumpling at most once. Panda pays double for matches, Fox for runs and Frog for totals."
  </p>
  <p class="example">
    <Chips morsels={fours}/>
    " This pair has five stars, so it pays {Kind.pair.points(fours, :runs)}, or"
    " {Kind.pair.points(fours, :matches)} from Panda."
  </p>
}

view Orders() {
  <p>
    <b>"The orders."</b>
    " Panda orders three alike, Fox a run of three, and Frog three that total 10. A bowl fills its"
    " guest's order if it has a dumpling for each number when it's served, however it's divided."
    " The placemat ticks those that are there, and shows the time left. An order lasts"
    " {Heat.simmer.time_open / 1000} seconds on Simmer, {Heat.boil.time_open / 1000} on Boil and"
    " {Heat.furious.time_open / 1000} on Furious. Missing one costs nothing, and the next begins at once."
  </p>
  <p>
    <b>"The bonus."</b>
    " Filling an order earns the bonus on top of the bowl's points, never doubled. It starts at"
    " {lowest_bonus}, and each order that's filled raises it by {bonus_rise}, up to {highest_bonus}."
    " Each burst lowers it by {burst_cost}, down to {lowest_bonus}, but takes no points that you've earned."
  </p>
}

view Keys() {
  <p class="keys">
    <b>"The keys."</b> " The arrows move the ladle, and it scoops when you let go of Space."
  </p>
  <shortcuts.Sheet commands={keyboard.commands}/>
}

pub data Price { name: Text, example: Text, per_star: Int }
pub Price is fields.Fields

view Prices() {
  live rows = Kind.all.map(kind => Price {
    name: kind.label,
    example: example(kind),
    per_star: kind.multiplier,
  })

  live columns = [
    data_table.column("name", "Combination", sortable: false),
    data_table.column("example", "Such as", sortable: false),
    data_table.column("per_star", "Per star", sortable: false, numeric: true),
  ]
  live prices = data_table.table(@rows, row => row.name, @columns)

  <data_table.Table table={@prices} label="Points for each star" cards={false}/>
}
