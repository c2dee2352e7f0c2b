// The plan that's being worked on.
import ../rules/samples { Sample }

pub var plan = Sample.three_bedroom.plan()
