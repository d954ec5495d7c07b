expect european.sum(group => group.1) == 100_000
expect world.sum(group => group.1) == 1_000_000
expect united_states.sum(group => group.1) == 1_000_000

expect regroup(european, ["0–14", "15–64", "65+"]) == [16_000, 64_500, 19_500]
expect regroup(world, ["65+", "Under 15", "15 to 64"]) == [82_322, 261_409, 656_269]
expect regroup(united_states, ["0", "1–84", "85+"]) == [13_818, 970_674, 15_508]

expect regroup(european, ["Young", "65+"]) fails Misfit.unreadable("Young")
expect regroup(european, ["0–17", "18+"]) fails Misfit.splits_group("0–17")
expect regroup(united_states, ["0–89", "90+"]) fails Misfit.splits_group("0–89")
expect regroup(european, ["0–14", "20+"]) fails Misfit.missing(15)
expect regroup(european, ["0–64", "65–84"]) fails Misfit.missing(85)
expect regroup(european, ["0–64", "60+"]) fails Misfit.repeated(60)
