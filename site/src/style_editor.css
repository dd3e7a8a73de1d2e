/* The look keeps a form to one narrow column, and this one has two tables of figures. */
form { max-width: none }
