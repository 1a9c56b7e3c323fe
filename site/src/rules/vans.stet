// The eight vans. Each goes by its driver's name, and starts the day at its own stand.
import fields { Fields }
import json { Json }
import ./survey { Cell }

pub table Van | driver: Str | capacity: Int | stand: Cell {
  ada         | "Ada"       | 6             | (1, 2)
  bo          | "Bo"        | 4             | (5, 1)
  cleo        | "Cleo"      | 8             | (7, 2)
  dev         | "Dev"       | 6             | (10, 2)
  esme        | "Esme"      | 6             | (2, 5)
  finn        | "Finn"      | 8             | (5, 5)
  gus         | "Gus"       | 4             | (5, 7)
  hana        | "Hana"      | 6             | (9, 5)
}

pub const van_count = Van.all.size

pub Van is Json
pub Van is Fields

pub fn Van.initial(self) -> Text { @driver.first_bytes(1) }
