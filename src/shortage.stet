// Why an order is refused. It's worked out where the stores are kept, and only worded elsewhere.
import ./load { Item }

pub type Shortage = sand(left: Size) | gas(left: Size) | test_balloons | item(Item)
