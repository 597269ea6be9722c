date,team,calls
2026-12-26,ads,310
2026-12-26,maps,48
2026-12-27,maps,12
2026-12-28,,0
2026-12-30,,0
2026-12-31,,0
2027-01-01,,0
2027-01-02,,0
2027-01-03,,0
2027-01-04,,0
2027-01-05,ads,2
2027-01-06,,0
