// One row of the table of helpers. It's shared so that the page's table can read its fields.
import fields

pub data Tally { id: Text, name: Text, steps: Int = 0, answers: Int = 0 }

pub Tally is fields.Fields
