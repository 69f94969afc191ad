#!/bin/sh
# Builds the library for C, and runs the programs in hosts/c against it.
set -eu

stet build --lib c reservoir.stet -o dist/c

# `must not panic` doesn't cover the tests of what C passes in, which a ranged type in an export's
# arguments brings, and which abort. The header lists the exports that have them. The only one here
# is of a Problem, which the library made.
grep -o '^// .* may stop: [^.]*' dist/c/reservoir.h > dist/stops.txt
diff - dist/stops.txt << 'END'
// Plan.new may stop: calls its host
// Plan.with_conditions may stop: calls its host
// Problem.message may stop: tests `self` in its entry point
// replay may stop: uses the heap (List<Sample>)
// replay_end_to_end may stop: uses the heap (List<Sample>)
// replay_end_to_end_with_conditions may stop: uses the heap (List<Sample>)
// replay_with_conditions may stop: uses the heap (List<Sample>)
END

compile() {
  cc -O2 -Wall -Wextra -iquote dist/c "$1" dist/c/reservoir_rt.c dist/c/libreservoir.a \
    -pthread -lm -o "$2"
}

for program in tests full_size conditions pools flat_price planner spells spells_tests; do
  compile "hosts/c/$program.c" "dist/$program"
done

dist/tests
dist/full_size
dist/conditions
dist/pools
dist/flat_price

dist/planner > dist/planner.txt
sed -n '/^Starting from/,$p' dist/planner.txt > dist/planner_replay.txt
diff - dist/planner_replay.txt << 'END'
Starting from 170 units, the 40 years earn 110555 on average.
Week 42 is short in 1 of them, by up to 3.
Week 43 is short in 1 of them, by up to 7.
Week 44 is short in 1 of them, by up to 7.
Week 45 is short in 2 of them, by up to 8.
Week 46 is short in 3 of them, by up to 9.
Week 47 is short in 3 of them, by up to 8.
Week 48 is short in 6 of them, by up to 8.
Week 49 is short in 6 of them, by up to 8.
Week 50 is short in 6 of them, by up to 8.
Week 51 is short in 6 of them, by up to 8.
END

# In the worked example, conditions leave fewer years short, and earn more. README.md shows this too.
dist/spells_tests
dist/spells > dist/spells.txt
diff - dist/spells.txt << 'END'
One condition: 14 of 100 years go short, and a year earns 165932.
Dry, normal and wet: 8 of 100 years go short, and a year earns 170692.
END

# README.md's example prints what's shown below it.
first_block() { sed -n "/^\`\`\`$1\$/,\$p" README.md | sed '1d; /^```$/,$d'; }
first_block c > dist/example.c
compile dist/example.c dist/example
dist/example > dist/example.txt
first_block text | diff - dist/example.txt
