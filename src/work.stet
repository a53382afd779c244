// All that has happened on one stage of a shot, as a plain value.
import sql { Row }
import ./pricing { Terms }

// Each Map's keys count from 1, within the stage.
pub data Work { stage: Stage, versions: Map<Int, Version> = Map() }

pub data Stage is Row { terms: Terms }

// `media` says where the frames are. The service doesn't keep or fetch them.
pub data Version is Row { media: Text, delivered_by: Int }

// A stage that has just been awarded.
pub fn Work.new(terms: Terms) -> Work { Work { stage: Stage { terms } } }
