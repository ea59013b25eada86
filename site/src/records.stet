// The best score, which the browser keeps between visits.
import json { Json }
import storage

data Records { best: Int = 0 }
Records is Json

live saved = storage.slot("records", Records {})

pub live best = @saved.value.best
pub var is_new_best = false

pub fn note_score(score: Int) {
  @is_new_best = score > @best
  if @is_new_best { @saved.change(it => it.best = max(it.best, score)) }
}
