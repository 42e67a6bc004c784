// The part of a plan that isn't about any one street.
import json { Json }
import ./terms { Name, Year }

pub data Outline is Json { title: Name, first_year: Year }
