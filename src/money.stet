// Amounts of money, and what a part costs.
import json { Json }
import sql { Row }

pub type Money = Decimal(2)
pub type Price = Money where 0 <= it <= 100_000

// What one piece costs to rent for each period, and to replace if it's lost.
pub data Prices is Json, Row { daily: Price, weekly: Price, monthly: Price, replacement: Price }
