# test/ and tests/
- **test/** has the scripts, which run heaps of full size, and read the real clock and the real
  memory. `stet test --scripts` runs each file here that has a `main` or starts with `#!`.
  checks.stet and importer.stet are their helpers.
- **tests/** has the tests that use only the public calls, and give the same result on every
  machine. `stet test` runs them, and those in the .tests file beside each module, which can see
  that module's private parts. tests/real_memory.stet is the program that test/real_memory.sh builds. It's
  kept out of test/, where it would be run as a script.
- **slow/** has a script that takes minutes, and has to be run by hand.
