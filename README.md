# Oral Assessment Examiner's Guide

An HTTP service that tells a teacher which test item to give next, and scores the result.
