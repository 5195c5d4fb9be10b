// Counts the satellites whose passes have been found, for the task that shows the wait.

pub shared port Progress = Count { add_one, done }

pub type Count { satellites: Size = 0 }

default Progress = Count {}

fn Count.add_one(edit self) { @satellites += 1 }

fn Count.done(self) -> Size { @satellites }
