// The values that options take.
import /src/chart { Arcseconds, max_length }

pub type Distance = Arcseconds where 0 <= it.units <= max_length, "has to be from 0 to 3888000"
