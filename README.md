# School Boundary Announcements

An HTTP service that drafts and publishes school attendance areas as ranges of house numbers.
