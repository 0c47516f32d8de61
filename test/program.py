# How the scripts in this folder run the built program, on a store in their own empty folder.
import os
import resource
import subprocess


def command_line(*command):
    return [os.environ["PROGRAM"], "store", *command]


def as_lines(items):
    return "".join(f"{item}\n" for item in items)


# Runs a command that has to succeed, with this text as its input, and returns the lines it printed.
def run(*command, text=""):
    done = subprocess.run(
        command_line(*command), input=text, stdout=subprocess.PIPE, text=True, check=True,
    )
    return done.stdout.splitlines()


# Returns a command's processor time, which depends less on the machine's other work than the clock
# does. The best of several runs is steadier still, for a comparison that has little to spare.
def seconds(*command, best_of=1):
    def used():
        usage = resource.getrusage(resource.RUSAGE_CHILDREN)
        return usage.ru_utime + usage.ru_stime

    times = []
    for _ in range(best_of):
        before = used()
        subprocess.run(command_line(*command), stdout=subprocess.DEVNULL, check=True)
        times.append(used() - before)
    return min(times)
