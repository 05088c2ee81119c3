// A catch-up plan that the couple has adopted, and how it's going on their real spending.
pub module

import time { YearMonth }
import ./shares { Amount, Partner }

// From the month `from`, `payer` repays what they owe, with at most `limit` extra in a month. A
// limit of 0 pauses. A line replaces all earlier ones from its month on.
pub data PlanLine { from: YearMonth, payer: Partner, limit: Amount }
