#!/usr/bin/env python3
"""Runs every example in README.md as it's written there, the way that a reader would."""
import re
import shutil
import struct
import tempfile
import textwrap
import zlib

from caller import new_project, package, run

readme = (package / "README.md").read_text()
fenced = re.compile(r"^```(\w*)\n(.*?)^```\n", re.M | re.S)
indented = re.findall(r"^    (.*)", fenced.sub("", readme), re.M)
commands = [line for line in indented if line.startswith("stet ")]
formulas = [line for line in indented if line not in commands]


def extended(program, imported, lines):
    """Adds names to the import of the package, and lines to the end of main."""
    program = re.sub(r"(?<=import local/pileup \{ )", "".join(f"{n}, " for n in imported), program)
    return program.removesuffix("}\n") + "\n" + textwrap.indent(lines, "  ") + "}\n"


def examples():
    """Yields each program with what it prints. One with no main goes at the end of the first."""
    parts = fenced.split(readme)
    introductions, languages, blocks = parts[0::3], parts[1::3], parts[2::3]
    assert languages == ["stet", "text"] * (len(blocks) // 2), "each example needs its output"
    for introduction, code, printed in zip(introductions[::2], blocks[::2], blocks[1::2]):
        if "fn main()" not in code:
            imported = re.findall(r"`(\w+)` added to the import", introduction)
            code = extended(blocks[0], imported, code)

        yield code, printed


def build_and_run(project, program):
    (project / "src/main.stet").write_text(program)
    (project / "pileup.png").unlink(missing_ok=True)
    run(project, "stet", "build")
    return run(project, "tmp/main")


def bottom_line(png):
    """Returns a picture's size, and its bottom line of text with a # for each pixel of ink."""
    width, height = struct.unpack(">II", png[16:24])
    filtered, stride = zlib.decompress(png[png.index(b"IDAT") + 4:]), 1 + 3 * width
    line, drawn = bytes(3 * width), []
    for at in range(0, len(filtered), stride):
        line = bytes((a + b) % 256 for a, b in zip(line, filtered[at + 1:at + stride]))
        ink = (" " if line[3 * x:3 * x + 3] == line[:3] else "#" for x in range(width))
        drawn.append("".join(ink).rstrip())

    return width, height, textwrap.dedent("\n".join(drawn[-11:])).strip("\n")


sorted_at_6 = """\
 ####  ###  ####  ##### ##### ####         ###  #####         ##
#     #   # #   #   #   #     #   #       #   #   #          #
#     #   # #   #   #   #     #   #       #   #   #         #
 ###  #   # ####    #   ####  #   #       #####   #         ####
    # #   # # #     #   #     #   #       #   #   #         #   #
    # #   # #  #    #   #     #   #       #   #   #         #   #
####   ###  #   #   #   ##### ####        #   #   #          ###"""


def check_examples(project):
    pictures = []
    for program, printed in examples():
        output = build_and_run(project, program)
        assert output == printed, f"{program}\nprints {output!r}, and not {printed!r}"
        pictures.append(bottom_line((project / "pileup.png").read_bytes()))

    assert pictures == [(480, 147, ""), (480, 147, sorted_at_6)], pictures


def check_formulas(project):
    """They give a picture's height and a page's rows, in the default style and the tallest."""
    *height, page_rows = formulas
    first_program, printed = next(examples())
    for style, expected in [
        ("Style {}", "147 147 55911\n"),
        ("Style { row_height: 65_535, graph_height: 65_535 }", "196672 196672 7\n"),
    ]:
        lines = "\n".join([
            f"style = {style}",
            *height,
            f"page_rows = {page_rows}",
            'drawn = stack.draw(window, Reference { letters: "" }, style)',
            'Console.print("{height} {drawn.height} {page_rows}")\n',
        ])
        output = build_and_run(project, extended(first_program, ["Style"], lines))
        assert output == printed + expected, output


def check_commands():
    """These are for the package's own folder, and they write there, so they get a copy of it."""
    assert commands
    with tempfile.TemporaryDirectory() as folder:
        left_out = shutil.ignore_patterns(".*", "tmp", "out")
        shutil.copytree(package, folder, ignore=left_out, dirs_exist_ok=True)
        for command in commands:
            run(folder, "sh", "-c", command)


with new_project() as project:
    permission = re.search(r"add `(may .*?)` to it", readme)[1]
    settings = project / "package.stet"
    settings.write_text(re.sub(r"\nlimits .*\n", rf"\g<0>  {permission}\n", settings.read_text()))
    check_examples(project)
    check_formulas(project)

check_commands()
