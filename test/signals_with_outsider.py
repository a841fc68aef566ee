#!/usr/bin/env python3
"""Runs the scripts about signals again, with a program that has a child from before the job."""
import harness

harness.LAUNCHER += harness.WITH_OUTSIDER

import stop_requests
import pausing
import final_signals
import user_signals
