// The changes of expiry that failed as they were being committed. The index doesn't have them, but
// a restart might find them, until their volumes are settled. So a file that one of them would keep
// alive can't yet be said to have expired.

import uuid { Uuid }
import ./catalog { VolumeNumber }
import ./expiry { has_expired }
import ./layout { ExpiryChange, Record }

pub shared port Doubts = ChangesInDoubt

default Doubts = ChangesInDoubt {}

pub port type ChangesInDoubt { changes: List<(VolumeNumber, ExpiryChange)> = [] }

pub fn ChangesInDoubt.add(edit self, number: VolumeNumber, records: [Record]) {
  for record in records {
    if record is :change(change) { @changes.push((number, change)) }
  }
}

pub fn ChangesInDoubt.resolve(edit self, settled: VolumeNumber) {
  @changes.retain(((number, _)) => number != settled)
}

pub fn ChangesInDoubt.may_keep_alive(self, id: Uuid, now: Moment) -> Bool {
  @changes.any(((_, change)) => change.id == id and not has_expired(change.expires_at, now))
}
