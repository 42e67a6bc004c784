// A small made-up district, for the tests to share.
import ./outlines { Outline, School }
import ./terms { Grade, Grades, Year }

pub fn grades(first: Grade, last: Grade) -> Grades { Grades { first, last } }

// Oak and Elm teach up to grade 5, and Hill teaches the rest.
pub fn outline_for(first_year: Year) -> Outline {
  Outline {
    title: "Plan for {first_year}",
    first_year,
    grades: grades(0, 8),
    schools: [
      School { id: "oak", name: "Oak Elementary", grades: grades(0, 5), capacity: 3 },
      School { id: "elm", name: "Elm Elementary", grades: grades(0, 5), capacity: 300 },
      School { id: "hill", name: "Hill Middle", grades: grades(6, 8), capacity: 500 },
    ],
  }
}
