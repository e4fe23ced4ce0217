# Notes

## Rules that must always hold
1. Every chargeable day appears on exactly one invoice.
2. A swap never bills two machines for one day.
3. A rain day or free weekend is charged if the meter proves that the machine worked, and is free
   if it doesn't.
4. No engine hour is lost, made up or counted twice.
5. Nobody pays the double-shift rate while they stay within the hours that they've paid for, and
   everybody who goes over does.
6. An invoice's total is the sum of the days that it shows.
7. Once an invoice is final, nothing that happens later changes it.
