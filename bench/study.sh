# Runs the whole study that make_study.py wrote: PROGRAM=tmp/main sh bench/study.sh FOLDER
set -eu

for rib in dense spongy infilled; do
  "$PROGRAM" profile "$1/$rib" --cutoffs 26000-38000/1500 --rings 10
  "$PROGRAM" profile "$1/$rib" --cutoffs 26000-38000/600 --rings 50 --csv slices
  "$PROGRAM" profile "$1/$rib" --cutoffs 26000-38000/600 --rings 50 --csv rings
done

"$PROGRAM" compare "$1/dense" "$1/spongy" "$1/infilled" --cutoffs 26000-38000/600
