"""Makes a project of its own that has added the package, for the scripts here."""
import contextlib
import pathlib
import subprocess
import tempfile

package = pathlib.Path(__file__).resolve().parent.parent


def run(folder, *command):
    """Returns what the command printed, which has to succeed."""
    done = subprocess.run(command, cwd=folder, capture_output=True, text=True)
    assert done.returncode == 0, f"{command} failed:\n{done.stdout}{done.stderr}"
    return done.stdout


@contextlib.contextmanager
def new_project():
    with tempfile.TemporaryDirectory() as folder:
        run(folder, "stet", "new", "caller", "tool", "empty")
        project = pathlib.Path(folder, "caller")
        run(project, "stet", "add", package, "local/pileup")
        yield project
