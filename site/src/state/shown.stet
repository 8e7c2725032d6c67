// What follows from the labels.
import ../rules/measures
import ../rules/survey
import ./work

pub live shapes = survey.shapes(work.labels)

// These run from front to back.
pub live objects = @shapes.map(shape => measures.measure(work.labels, shape))
