// Everything that a supervisor enters for one road. This is what's saved.
import json { Json }
import ./clauses { Clause }
import ./gravel { Gravelling }
import ./span { Meter, Span }
import ./survey { Reading }

pub type RoadLength = Meter where it >= 1

pub data Landmark { at: Meter, name: Text }

pub data Road { name: Text, length: RoadLength, landmarks: List<Landmark> = [] }

pub data Project {
  road: Road,
  gravelling: Gravelling,
  readings: List<Reading>,
  clauses: List<Clause>,
}

pub Project is Json

pub fn Road.span(self) -> Span { Span { from: 0, to: @length } }
