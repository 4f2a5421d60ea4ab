# Notes

## Open questions for the owner
SPEC.md is silent on these. Each says what the program does today.

- **How long is a month?** 28 days, as is usual in hire, and not a calendar month.
- **Is the notice date itself charged?** No. The delivery day is charged and the day that rent stops
  isn't, so Monday to Monday is one week. Every piece is charged for at least one day.
- **What's billed between a notice and the return?** Rent goes on, since the pieces may never come
  back. Once the yard has counted them, the next invoice credits it back to the notice date. A notice
  never lapses, however late the pieces come.
- **When should a piece be billed as lost?** When it's still out 28 days after its notice, or after
  a pickup that the driver says cleared the site. The service only lists such pieces. They're billed
  when the office writes them off.
- **What does a lost piece cost?** Its replacement price, and rent up to the write-off, even if it was
  under notice.
- **When are invoices issued?** When the office asks for one, and not on a schedule. There's one
  currency, prices are in whole cents, and there's no tax and no record of payments.

## Rules that must always hold
1. Every piece that was delivered is returned, lost or still out, and only one of those.
2. What comes back is taken off my oldest deliveries first.
3. I pay no rent past my notice date for pieces that come back.
4. No mix of days, weeks and months would cover my time for less than I'm charged.
5. My invoices add up to what I owe, however often I'm billed. Nothing is charged twice, and an
   invoice never changes once it's issued.
6. No other contractor sees my sites or gives notice on them, and only the office bills me.
