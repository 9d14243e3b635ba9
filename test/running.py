"""Runs the built program, and returns its report."""
import os
import subprocess


def run_with(*arguments, exit_code=0):
    command = [os.environ["PROGRAM"], *map(str, arguments)]
    done = subprocess.run(command, capture_output=True, text=True)
    assert done.returncode == exit_code, (command, done)
    return done.stdout


def run(coefficients, point, order, exit_code=0, steps=None, parameter=None, initial=None):
    """The coefficients are in powers of x - point, and the program has to multiply them out."""
    typed = ["+".join(f"({c})(x-({point}))^{k}" for k, c in enumerate(each)) for each in coefficients]
    options = [f"--at={point}", f"--order={order}"]
    if steps is not None:
        options.append(f"--steps={steps}")
    if parameter is not None:
        options.append(f"--parameter={parameter}")
    if initial is not None:
        options.append(f"--initial={initial[0]},{initial[1]}")
    return run_with(*typed, *options, exit_code=exit_code)
