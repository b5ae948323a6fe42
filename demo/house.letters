G H K : Group
a b c : carrier _
r s t : carrier (_ : Ring)
u v w : (_ : Module _)
h : _ > _
