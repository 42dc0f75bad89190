// The best score at each heat, which this browser keeps.
import json { Json }
import storage
import ./dumpling { Heat }

data Records { best_by_heat: Map<Text, Int> = Map() }
Records is Json

live saved = storage.slot("records", Records {})

pub fn best(heat: Heat) -> Int { @saved.value.best_by_heat.get(heat.name) else 0 }

// Returns true if these points are a new best.
pub fn enter(heat: Heat, points: Int) -> Bool {
  if points <= best(heat) { return false }
  @saved.change(it => {
    it.best_by_heat[heat.name] = max(points, it.best_by_heat.get(heat.name) else 0)
  })

  true
}
