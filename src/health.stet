// Whether the store takes changes. The health check reads this, so it never waits for the writer or
// the disk.

pub shared port Health = Condition

default Health = Condition {}

pub port type Condition { is_stuck: Bool = false }

pub fn Condition.takes_changes(self) -> Bool { not @is_stuck }

pub fn Condition.set_stuck(edit self, is_stuck: Bool) { @is_stuck = is_stuck }
