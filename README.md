# Branching Questionnaire Editions

An HTTP service that checks a questionnaire's skip logic before publication, and keeps track of which
questions remain comparable between editions.
