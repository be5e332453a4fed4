{
  "policy": {"reports_to_authors": "after_decision", "editors_are_named": true},
  "events": [
    {"date": "2027-01-04", "kind": "submission", "by": {"role": "author", "person": "Ann"}, "text": "Tool use in urban crows"},
    {"date": "2027-01-04", "kind": "coauthor", "by": {"role": "author", "person": "Ann"}, "to": {"role": "author", "person": "Abe"}},
    {"date": "2027-01-05", "kind": "assignment", "by": {"role": "editor", "person": "Eve"}, "to": {"role": "editor", "person": "Ed"}},
    {"date": "2027-01-06", "kind": "invitation", "by": {"role": "editor", "person": "Ed"}, "to": {"role": "reviewer", "person": "Ruth"}},
    {"date": "2027-01-06", "kind": "invitation", "by": {"role": "editor", "person": "Ed"}, "to": {"role": "reviewer", "person": "Ravi"}},
    {"date": "2027-01-07", "kind": "decline", "by": {"role": "reviewer", "person": "Ruth"}, "text": "I'm away until May."},
    {"date": "2027-01-07", "kind": "acceptance", "by": {"role": "reviewer", "person": "Ravi"}},
    {"date": "2027-01-08", "kind": "invitation", "by": {"role": "editor", "person": "Ed"}, "to": {"role": "reviewer", "person": "Rosa"}},
    {"date": "2027-01-09", "kind": "acceptance", "by": {"role": "reviewer", "person": "Rosa"}},
    {"date": "2027-01-20", "kind": "report", "by": {"role": "reviewer", "person": "Rosa"}, "text": "The sample is small.\nPlease add a second site."},
    {"date": "2027-01-20", "kind": "comment", "by": {"role": "reviewer", "person": "Rosa"}, "text": "I doubt that figure 2 will replicate."},
    {"date": "2027-01-22", "kind": "recusal", "by": {"role": "editor", "person": "Ed"}, "text": "I've joined Ann's department."},
    {"date": "2027-01-27", "kind": "report", "by": {"role": "reviewer", "person": "Ravi"}, "text": "Careful work."},
    {"date": "2027-02-01", "kind": {"decision": "revise"}, "by": {"role": "editor", "person": "Eve"}, "text": "Please answer both reports."},
    {"date": "2027-03-15", "kind": "revision", "by": {"role": "author", "person": "Abe"}, "text": "We added a second site."}
  ]
}
