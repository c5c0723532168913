# fates
Maps where every pattern on a ring of lamps ends up, under an elementary cell rule.
