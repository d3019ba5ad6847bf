import ./cavern { Cell }

pub fn at(column: Int, row: Int) -> Cell { Cell { column, row } }
