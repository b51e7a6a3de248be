// Everything that a supervisor enters for one road. This is what's saved.
import json { Json }
import ./clauses { Clause }
import ./folding { FoldLimit }
import ./gravel { Gravelling }
import ./prices { Budget, Prices }
import ./priority { Ranking, usual_ranking }
import ./span { Meter, Span }
import ./survey { Reading }

pub type RoadLength = Meter where it >= 1

pub data Landmark { at: Meter, name: Text }

pub data Road { name: Text, length: RoadLength, landmarks: List<Landmark> = [] }

pub data Project {
  road: Road,
  gravelling: Gravelling,
  readings: List<Reading>,
  clauses: List<Clause>,
  fold_limit: FoldLimit = 0,
  prices: Prices = Prices {},
  budget: Budget? = none,
  ranking: Ranking = usual_ranking,
  key_stretches: List<Span> = [],
}

pub Project is Json

pub fn Road.span(self) -> Span { Span { from: 0, to: @length } }

// What a new road starts from, which leaves out all that belongs to this one alone.
pub fn Project.carried_over(self) -> Project {
  Project { ..self, readings: [], budget: none, key_stretches: [] }
}

// A reading that's already there isn't added again, so it's safe to enter a survey twice.
pub fn Project.add_reading(edit self, reading: Reading) {
  if not @readings.has(reading) { @readings.push(reading) }
}

pub fn Project.remove_reading(edit self, reading: Reading) {
  @readings.retain(other => other != reading)
}

pub fn Project.add_key_stretch(edit self, stretch: Span) {
  if not @key_stretches.has(stretch) { @key_stretches.push(stretch) }
  @key_stretches.sort_by(it => (it.from, it.to))
}

pub fn Project.remove_key_stretch(edit self, stretch: Span) {
  @key_stretches.retain(other => other != stretch)
}
