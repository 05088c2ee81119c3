# Ann and Ben split 2025 evenly, and then agreed that most of it should have followed their incomes.
partners Ann Ben

income 2025-01-01 Ann 6000
income 2025-01-01 Ben 4000

spend 2025-01-01 Ann 1800 rent
spend 2025-02-01 Ann 1800 rent
spend 2025-03-01 Ann 1800 rent
spend 2025-04-01 Ann 1800 rent
spend 2025-05-01 Ann 1800 rent
spend 2025-06-01 Ann 1800 rent
spend 2025-07-01 Ann 1800 rent
spend 2025-08-01 Ann 1800 rent
spend 2025-09-01 Ann 1800 rent
spend 2025-10-01 Ann 1800 rent
spend 2025-11-01 Ann 1800 rent
spend 2025-12-01 Ann 1800 rent

spend 2025-01-28 Ben 612.40 groceries
spend 2025-02-28 Ben 575.15 groceries
spend 2025-03-28 Ben 640.02 groceries
spend 2025-04-28 Ben 598.77 groceries
spend 2025-05-28 Ben 655.10 groceries
spend 2025-06-28 Ben 603.33 groceries
spend 2025-07-28 Ben 587.90 groceries
spend 2025-08-28 Ben 621.45 groceries
spend 2025-09-28 Ben 609.99 groceries
spend 2025-10-28 Ben 634.20 groceries
spend 2025-11-28 Ben 660.05 groceries
spend 2025-12-28 Ben 701.64 groceries

spend 2025-08-09 Ben 1450 travel a week by the sea
gift spend 2025-04-12 Ben 180 dining Ann's birthday

buy 2025-03-10 Ann 6000 transport car
buy 2025-03-10 Ben 6000 transport car
gift buy 2025-03-10 Ann 1000 transport car  # this part of the car is a present for Ben
buy 2025-09-20 Ben 900 furniture sofa

settle 2025-06-30 Ben 3500
settle 2025-12-31 Ben 2375.03

final 2025-01 Ann
final 2025-01 Ben

resplit
agree 2025-01 by-income rent groceries transport
income 2025-07-01 Ann 6500  # a raise that they had forgotten
