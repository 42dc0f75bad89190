import ./combinations { Morsel }

// A row of small dumplings, for use among words.
pub view Chips(morsels: List<Morsel>) {
  <span class="chips">
    for i, morsel in morsels.sorted_by(it => it.face) key i {
      <span class="dumpling"><b>{morsel.face}</b><small>{"★".repeat(morsel.stars)}</small></span>
      " "
    }
  </span>
}
