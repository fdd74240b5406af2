// A plan as someone submits it, before anything in it has been checked.
import json { Json }
import ./exceptions { StatedException }
import ./plan { DrawnDistrict }
import ./region { Name }

pub data Proposal {
  name: Name,
  districts: List<DrawnDistrict>,
  exceptions: List<StatedException> = [],
}

pub Proposal is Json

pub fn Proposal.read(source: [u8]) -> Proposal fails json.Error {
  json.decode_strict<Proposal>(source)
}
