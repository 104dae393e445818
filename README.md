# Power delivery periods

A library for Go that turns traders' shorthand, such as `Q1 peak ex Feb`, into exact hours, and
writes any set of hours back as a short list of named products.
