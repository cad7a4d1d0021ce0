# test/ and tests/
- **test/** has the scripts, which run heaps of full size, and read the real clock and the real
  memory. `stet test --scripts` runs each file here that has a `main` or starts with `#!`.
  checks.stet and importer.stet are their helpers.
- **tests/** has the tests that use only the public calls, and give the same result on every
  machine. `stet test` runs them, and those in the .tests file beside each module, which can see
  that module's private parts. tests/real_memory.stet is the program that test/real_memory.sh
  builds. It's kept out of test/, where it would be run as a script.
- **slow/** has a script that takes minutes, and has to be run by hand.

These check what the package's README.md calls only tested.

| File | What it checks |
|-|-|
| tests/model.tests | Every answer and refusal, against a model whose snapshots are plain sets, and that tries every range for a plan |
| tests/plans.tests | Plans among hundreds of snapshots |
| tests/plain.tests | Where each block goes, against a plain version of the heap |
| tests/costs.tests | The counted steps of 16 loads, each limited to about twice what it takes |
| tests/memory.tests | What a heap copies and keeps |
| tests/tasks.tests | Sharing a heap among tasks |
| test/full_heaps.stet, test/trim_series.stet, test/trimmed_heaps.stet | The time that plans, growth and trims take in heaps of full size |
| test/many_blocks.stet | Releasing two million blocks in one call |
| test/real_memory.sh, slow/memory_stays_down.sh | The program's real memory after trims, at once and after a wait |
| test/imported.sh, test/readme.sh | Using the package from another project, and README.md's examples |
