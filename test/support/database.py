"""Sends SQL straight to the server's database."""
import os
import subprocess


def run_sql(script):
    """Runs the statements in one transaction, and returns what psql prints."""
    command = ["psql", "-qAt1", "-v", "ON_ERROR_STOP=1", os.environ["DATABASE_URL"], "-f", "-"]
    return subprocess.run(command, input=script.encode(), stdout=subprocess.PIPE, check=True).stdout


def integers_from(statement):
    """Runs a statement that returns one column of integers."""
    return [int(line) for line in run_sql(statement).split()]
