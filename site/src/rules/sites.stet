// A named plan, as it's kept in the browser or in a file.
import json { Json }
import ./plan { Plan }

pub data Site { name: Text, plan: Plan }
pub Site is Json { is_saved = true }
