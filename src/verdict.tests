import ./counts { Counts }

fn area(intact: Size, take bone: List<Size>) -> Counts { Counts { intact, damaged: 0, bone } }

expect of(area(10, [9, 8]), area(100, [89, 79])) == :more_compact
expect of(area(100, [89, 79]), area(10, [9, 8])) == :less_compact
expect of(area(10, [9, 8]), area(100, [90, 80])) == :equal

// A single tie or reversal withholds the call, wherever it is.
expect of(area(10, [9, 8, 7]), area(100, [89, each(80, 81), 69])) == :depends
expect of(area(10, [9, 8, 7]), area(100, [89, 79, 70])) == :depends
expect of(area(10, [10, 8, 7]), area(100, [100, 79, 69])) == :depends

expect of(area(10, [9]), area(0, [0])) == :unmeasured
expect of(area(10, []), area(10, [])) == :unmeasured

// These two fractions are the same as floats.
expect of(area(1 << 40, [(1 << 40) - 1]), area((1 << 40) - 1, [(1 << 40) - 2])) == :more_compact
