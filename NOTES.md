# Notes

## Open questions about the spec
- **Is the monthly limit on the extra payment, or on all that the partner pays?** It's taken to limit the extra, on top of their usual share.
- **Is a dated income a payslip or a rate?** It's taken to be a monthly rate, which holds from its date until that partner's next one.
- **Does marking a month final forgive what's owed for it?** It's taken not to. The month's shares are fixed, and what's unpaid stays in the balance.
- **Does a new rule change who owns the car?** It's taken to, if it covers the car's category and month: whoever bears more of the cost gets that much more stake. To keep the stakes, leave the category out.

## Rules that must always hold
1. Our two shares of an expense add up to it exactly, in cents, and neither is negative.
2. A gift is never reopened: whoever received it never owes a cent for it.
3. A month that we both marked final never changes, whatever we enter afterward.
4. The balance is what one of us has paid, settle-ups included, beyond their own shares. No cent is lost or counted twice.
5. Our stakes in a lasting purchase add up to what it cost.
6. The catch-up plan never asks for more than the paying partner's monthly limit.
7. The plan stops precisely when the balance is cleared: not a cent short, a cent over or a month late.
