#!/usr/bin/env python3
"""Runs the cases in launchers.py again, with a program that has a child from before the job."""
import harness

harness.LAUNCHER += harness.WITH_OUTSIDER

import launchers
