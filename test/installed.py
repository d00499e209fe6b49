#!/usr/bin/env python3
"""Runs the tests of printing in a project that has added the package.

Stet prints a variant that holds text in its own package, but not in one that has added it, unless
the variant says how. So passing here says more than passing in tests/.
"""
from caller import new_project, package, run

with new_project() as project:
    (project / "tests").mkdir()
    for name in ["tests/printing.tests", "tests/samples.tests"]:
        code = (package / name).read_text()
        (project / name).write_text(code.replace("import pileup ", "import local/pileup "))

    run(project, "stet", "test", "tests/printing.tests")
