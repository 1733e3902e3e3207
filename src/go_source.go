// The Go side of go_source.stet. It parses and type-checks a package, and passes on what it finds
// in a simpler form. It knows nothing of helpers, versions or layouts.
package main

import (
	"bytes"
	"errors"
	"go/ast"
	"go/build"
	"go/constant"
	"go/parser"
	"go/token"
	"go/types"
	"io"
	"slices"
	"strings"
)

func Load(sources []SourceFile) (Package, error) {
	fset := token.NewFileSet()
	files, err := parseFiles(fset, sources)
	if err != nil {
		return Package{}, errors.New(strings.ToValidUTF8(err.Error(), "?"))
	}
	info, err := checkTypes(fset, files)
	if err != nil {
		return Package{}, errors.New(strings.ToValidUTF8(err.Error(), "?"))
	}

	l := &lowering{fset: fset, info: info, ids: map[types.Object]int{}, sentinels: findSentinels(info, files), interfaces: map[types.Type]bool{}}
	for _, file := range files {
		for _, decl := range file.Decls {
			l.declaration(decl)
		}
		l.listVariables(file)
	}
	slices.Sort(l.out.Variables)
	l.out.Variables = slices.Compact(l.out.Variables)
	return l.out, nil
}

// parseFiles leaves out the files that `go build` would leave out on this machine.
func parseFiles(fset *token.FileSet, sources []SourceFile) ([]*ast.File, error) {
	var files []*ast.File
	for _, source := range sources {
		context := build.Default
		context.OpenFile = func(string) (io.ReadCloser, error) {
			return io.NopCloser(bytes.NewReader(source.Contents)), nil
		}
		// If the file's header is malformed, the parser has the better message.
		if isBuilt, err := context.MatchFile("", source.Name); err == nil && !isBuilt {
			continue
		}
		contents := append([]byte{}, source.Contents...) // Given nil, the parser would open the file.
		file, err := parser.ParseFile(fset, source.Name, contents, parser.SkipObjectResolution)
		if err != nil {
			return nil, err
		}
		files = append(files, file)
	}
	if len(files) == 0 {
		return nil, errors.New("there are no Go files to read")
	}
	return files, nil
}

// rescalings fails every import, but declares the functions of math that only rescale a field, so
// that what's packed from their results has types.
type rescalings struct{}

func (rescalings) Import(path string) (*types.Package, error) {
	notRead := errors.New("imports aren't read")
	if path != "math" {
		return nil, notRead
	}
	math := types.NewPackage(path, path)
	one := func(kind types.BasicKind) *types.Tuple {
		return types.NewTuple(types.NewParam(token.NoPos, math, "", types.Typ[kind]))
	}
	for name, kinds := range map[string][2]types.BasicKind{
		"Round":           {types.Float64, types.Float64},
		"Float32bits":     {types.Float32, types.Uint32},
		"Float32frombits": {types.Uint32, types.Float32},
		"Float64bits":     {types.Float64, types.Uint64},
		"Float64frombits": {types.Uint64, types.Float64},
	} {
		signature := types.NewSignatureType(nil, nil, nil, one(kinds[0]), one(kinds[1]), false)
		math.Scope().Insert(types.NewFunc(token.NoPos, math, name, signature))
	}
	return math, notRead
}

// checkTypes reads no imports. What comes from one has an invalid type, which go/types lets pass.
func checkTypes(fset *token.FileSet, files []*ast.File) (*types.Info, error) {
	info := &types.Info{
		Types:      map[ast.Expr]types.TypeAndValue{},
		Defs:       map[*ast.Ident]types.Object{},
		Uses:       map[*ast.Ident]types.Object{},
		Selections: map[*ast.SelectorExpr]*types.Selection{},
	}
	var first error
	config := types.Config{
		FakeImportC: true,
		Importer:    rescalings{},
		Error: func(err error) {
			problem := err.(types.Error)
			if first == nil && !problem.Soft && !strings.HasPrefix(problem.Msg, "could not import") {
				first = err
			}
		},
	}
	config.Check(files[0].Name.Name, fset, files, info) // Its errors all go to config.Error.
	if first != nil && slices.ContainsFunc(files, func(file *ast.File) bool { return len(file.Imports) > 0 }) {
		first = errors.New(first.Error() + " (imports aren't read, which may be why)")
	}
	return info, first
}

type lowering struct {
	fset       *token.FileSet
	info       *types.Info
	ids        map[types.Object]int
	sentinels  map[types.Object]Form
	interfaces map[types.Type]bool // what hasInterface has found
	out        Package
}

func (l *lowering) site(node ast.Node) Site {
	position := l.fset.PositionFor(node.Pos(), false)
	return Site{File: position.Filename, Line: position.Line}
}

// Declarations

func (l *lowering) declaration(decl ast.Decl) {
	switch decl := decl.(type) {
	case *ast.FuncDecl:
		l.function(decl.Name, decl.Type, decl.Body)
	case *ast.GenDecl:
		// An interface's methods may be helpers too.
		for _, spec := range decl.Specs {
			if spec, ok := spec.(*ast.TypeSpec); ok {
				if methods, ok := spec.Type.(*ast.InterfaceType); ok {
					l.interfaceMethods(methods)
				}
			}
		}
	}
}

func (l *lowering) interfaceMethods(methods *ast.InterfaceType) {
	for _, method := range methods.Methods.List {
		if signature, ok := method.Type.(*ast.FuncType); ok && len(method.Names) == 1 {
			l.function(method.Names[0], signature, nil)
		}
	}
}

func (l *lowering) function(name *ast.Ident, written *ast.FuncType, body *ast.BlockStmt) {
	object, ok := l.info.Defs[name].(*types.Func)
	if !ok {
		return
	}
	signature := object.Signature()
	function := Function{
		Name:        functionName(object),
		Site:        l.site(name),
		HasReceiver: signature.Recv() != nil,
		IsVariadic:  signature.Variadic(),
	}
	if function.HasReceiver {
		function.Parameters = append(function.Parameters, l.variable(signature.Recv()))
	}
	for _, field := range written.Params.List {
		for range max(1, len(field.Names)) {
			index := len(function.Parameters)
			if function.HasReceiver {
				index--
			}
			parameter := l.variable(signature.Params().At(index))
			if parameter.Type.Kind == (KindImported{}) {
				parameter.Type.Name = strings.TrimPrefix(types.ExprString(field.Type), "*")
			}
			function.Parameters = append(function.Parameters, parameter)
		}
	}
	for index := range signature.Results().Len() {
		function.Results = append(function.Results, l.variable(signature.Results().At(index)))
	}
	if body != nil && len(function.Results) == 0 {
		function.Body = some(l.endingIn(ActionFinish{}, body))
	} else if body != nil {
		function.Body = some(l.statement(body))
	}
	l.out.Functions = append(l.out.Functions, function)
}

func functionName(function *types.Func) string {
	if receiver := function.Signature().Recv(); receiver != nil {
		return typeName(receiver.Type()) + "." + function.Name()
	}
	return function.Name()
}

func (l *lowering) variable(object types.Object) Variable {
	if _, ok := l.ids[object]; !ok {
		l.ids[object] = len(l.ids)
	}
	return Variable{ID: l.ids[object], Name: object.Name(), Type: lowerType(object.Type())}
}

// listVariables lists the file's variables and fields, by the names that expressions give them.
func (l *lowering) listVariables(file *ast.File) {
	declared := map[ast.Node]bool{}
	for node := range ast.Preorder(file) {
		switch node := node.(type) {
		case *ast.Ident:
			if object, ok := l.info.ObjectOf(node).(*types.Var); ok && !object.IsField() && node.Name != "_" {
				l.out.Variables = append(l.out.Variables, node.Name)
			}
		case *ast.SelectorExpr: // Imports aren't read, so anything from one may be a variable.
			if name := importedName(l.info, node); name != "" {
				l.out.Variables = append(l.out.Variables, name)
			}
		case *ast.TypeSpec:
			declared[ast.Unparen(node.Type)] = true
			l.listFields(l.info.TypeOf(node.Name))
		case *ast.StructType:
			if !declared[node] {
				l.listFields(l.info.TypeOf(node))
			}
		}
	}
}

func (l *lowering) listFields(t types.Type) {
	if t == nil {
		return
	}
	if shape, ok := t.Underlying().(*types.Struct); ok {
		for index := range shape.NumFields() {
			if name := shape.Field(index).Name(); name != "_" {
				l.out.Variables = append(l.out.Variables, typeName(t)+"."+name)
			}
		}
	}
}

// findSentinels returns the package-level variables that are set to a new error.
func findSentinels(info *types.Info, files []*ast.File) map[types.Object]Form {
	found := map[types.Object]Form{}
	for _, file := range files {
		for _, decl := range file.Decls {
			group, ok := decl.(*ast.GenDecl)
			if !ok || group.Tok != token.VAR {
				continue
			}
			for _, spec := range group.Specs {
				spec := spec.(*ast.ValueSpec)
				for index, value := range spec.Values {
					if index < len(spec.Names) && isNewError(info, value) {
						found[info.Defs[spec.Names[index]]] = sentinel(info, spec.Names[index].Name, value)
					}
				}
			}
		}
	}
	return found
}

// sentinel names a variable's error after the imported one that it's set to, if there is one.
func sentinel(info *types.Info, variable string, value ast.Expr) Form {
	if name := importedName(info, value); name != "" {
		return FormSentinel{Name: name}
	}
	call, isCall := ast.Unparen(value).(*ast.CallExpr)
	return FormSentinel{Name: variable, IsUnique: isCall && !info.Types[call.Fun].IsType()}
}

func isImportedError(name string) bool { return name == "io.EOF" || strings.Contains(name, ".Err") }

func isNewError(info *types.Info, value ast.Expr) bool {
	switch value := ast.Unparen(value).(type) {
	case *ast.SelectorExpr:
		return isImportedError(importedName(info, value))
	case *ast.CallExpr:
		if name := importedName(info, value.Fun); name == "errors.New" || name == "fmt.Errorf" {
			return true
		}
		if !info.Types[value.Fun].IsType() {
			return false
		}
	case *ast.CompositeLit, *ast.UnaryExpr:
	default:
		return false
	}
	t := info.TypeOf(value)
	return t != nil && !types.IsInterface(t) && types.NewMethodSet(t).Lookup(nil, "Error") != nil
}

// importedName returns a name such as "io.EOF", or "" if the expression isn't one.
func importedName(info *types.Info, expr ast.Expr) string {
	if selector, ok := ast.Unparen(expr).(*ast.SelectorExpr); ok {
		if name, ok := selector.X.(*ast.Ident); ok {
			if imported, ok := info.Uses[name].(*types.PkgName); ok {
				return imported.Imported().Path() + "." + selector.Sel.Name
			}
		}
	}
	return ""
}

func some(position int) *int { return &position }

// Statements

func (l *lowering) addStatement(node ast.Node, action Action) int {
	l.out.Statements = append(l.out.Statements, Statement{Action: action, Site: l.site(node)})
	return len(l.out.Statements) - 1
}

func (l *lowering) statement(stmt ast.Stmt) int {
	position := l.addStatement(stmt, l.action(stmt))
	switch added := &l.out.Statements[position]; added.Action.(type) {
	case ActionRepeat, ActionUnsupported:
		added.MayJump, added.MayContinue = hasJump(stmt), hasContinue(stmt)
	}
	return position
}

// endingIn spells out the return or the continue that's implied at the end of a body.
func (l *lowering) endingIn(last Action, body *ast.BlockStmt) int {
	parts := l.statements(body.List)
	return l.addStatement(body, ActionBlock{append(parts, l.addStatement(body, last))})
}

func hasJump(stmt ast.Stmt) (found bool) {
	ast.Inspect(stmt, func(node ast.Node) bool {
		switch node := node.(type) {
		case *ast.FuncLit:
			return false
		case *ast.ReturnStmt:
			found = true
		case *ast.BranchStmt:
			found = found || node.Label != nil
		}
		return !found
	})
	return found
}

// hasContinue tells whether the statement may continue a loop that's around it.
func hasContinue(stmt ast.Stmt) (found bool) {
	ast.Inspect(stmt, func(node ast.Node) bool {
		switch node := node.(type) {
		case *ast.ForStmt, *ast.RangeStmt:
			return false
		case *ast.BranchStmt:
			found = found || node.Tok == token.CONTINUE
		}
		return !found
	})
	return found
}

func (l *lowering) statements(list []ast.Stmt) (lowered []int) {
	for _, stmt := range list {
		if stmt != nil {
			lowered = append(lowered, l.statement(stmt))
		}
	}
	return lowered
}

func (l *lowering) action(stmt ast.Stmt) Action {
	switch stmt := stmt.(type) {
	case *ast.EmptyStmt:
		return ActionBlock{}
	case *ast.BlockStmt:
		return ActionBlock{l.statements(stmt.List)}
	case *ast.ExprStmt:
		return ActionEvaluate{l.expression(stmt.X)}
	case *ast.ReturnStmt:
		return ActionFinish{l.expressions(stmt.Results)}
	case *ast.DeclStmt:
		var parts []int
		if group := stmt.Decl.(*ast.GenDecl); group.Tok == token.VAR {
			for _, spec := range group.Specs {
				spec := spec.(*ast.ValueSpec)
				var names []ast.Expr
				for _, name := range spec.Names {
					names = append(names, name)
				}
				parts = append(parts, l.assignment(spec, names, spec.Values)...)
			}
		}
		return ActionBlock{parts}
	case *ast.AssignStmt:
		if stmt.Tok == token.ASSIGN || stmt.Tok == token.DEFINE {
			return ActionBlock{l.assignment(stmt, stmt.Lhs, stmt.Rhs)}
		}
		return l.update(stmt.Lhs[0], stmt.Tok, l.expression(stmt.Rhs[0]))
	case *ast.IncDecStmt:
		return l.update(stmt.X, stmt.Tok, l.add(stmt, l.info.TypeOf(stmt.X), FormInteger{1}))
	case *ast.IfStmt:
		parts := l.statements([]ast.Stmt{stmt.Init})
		branch := ActionBranch{Condition: l.expression(stmt.Cond), Then: l.statement(stmt.Body)}
		if stmt.Else != nil {
			branch.Otherwise = some(l.statement(stmt.Else))
		}
		return ActionBlock{append(parts, l.addStatement(stmt, branch))}
	case *ast.SwitchStmt:
		return l.switchAction(stmt)
	case *ast.ForStmt:
		return l.countedLoop(stmt)
	case *ast.RangeStmt:
		if stmt.Tok == token.ASSIGN {
			return ActionUnsupported{"a range that assigns to existing variables"}
		}
		loop := Loop{Counter: l.declared(stmt.Key), Item: l.declared(stmt.Value), Over: l.ranged(stmt.X)}
		loop.Body = l.endingIn(ActionSkip{}, stmt.Body)
		return ActionRepeat{loop}
	case *ast.DeferStmt:
		return ActionUnsupported{"a defer"}
	case *ast.BranchStmt:
		if stmt.Tok == token.BREAK && stmt.Label == nil {
			return ActionLeave{}
		}
		if stmt.Tok == token.CONTINUE && stmt.Label == nil {
			return ActionSkip{}
		}
		return ActionUnsupported{"a jump by " + stmt.Tok.String()}
	case *ast.LabeledStmt:
		// The statement is kept, since it may declare a variable.
		return ActionBlock{[]int{l.addStatement(stmt, ActionUnsupported{"a label"}), l.statement(stmt.Stmt)}}
	}
	return ActionUnsupported{"this kind of statement"}
}

func (l *lowering) countedLoop(stmt *ast.ForStmt) Action {
	unsupported := ActionUnsupported{"a loop that isn't a range or for i := 0; i < n; i++"}
	start, _ := stmt.Init.(*ast.AssignStmt)
	test, _ := ast.Unparen(stmt.Cond).(*ast.BinaryExpr)
	step, _ := stmt.Post.(*ast.IncDecStmt)
	if start == nil || test == nil || step == nil || len(start.Lhs) != 1 {
		return unsupported
	}
	counter := l.declared(start.Lhs[0])
	isCounter := func(expr ast.Expr) bool {
		name, ok := expr.(*ast.Ident)
		return ok && l.info.Uses[name] == l.info.Defs[start.Lhs[0].(*ast.Ident)]
	}
	if counter == nil || !l.isZero(start.Rhs[0]) ||
		test.Op != token.LSS || !isCounter(test.X) || step.Tok != token.INC || !isCounter(step.X) ||
		has(test.Y, isCounter) {
		return unsupported
	}
	return ActionRepeat{Loop{Counter: counter, Over: l.expression(test.Y), IsRetested: true, Body: l.endingIn(ActionSkip{}, stmt.Body)}}
}

// declared returns the variable that this name declares, if it's a name that does.
func (l *lowering) declared(expr ast.Expr) *Variable {
	name, ok := expr.(*ast.Ident)
	if !ok || name.Name == "_" || l.info.Defs[name] == nil {
		return nil
	}
	variable := l.variable(l.info.Defs[name])
	return &variable
}

// has tells whether any part of the expression passes the test.
func has(whole ast.Expr, test func(ast.Expr) bool) bool {
	for node := range ast.Preorder(whole) {
		if part, ok := node.(ast.Expr); ok && test(part) {
			return true
		}
	}
	return false
}

// switchAction turns a switch into a chain of branches, with the default at its end.
func (l *lowering) switchAction(stmt *ast.SwitchStmt) Action {
	parts := l.statements([]ast.Stmt{stmt.Init})
	boolean := types.Typ[types.Bool]
	test := l.expression
	if stmt.Tag != nil {
		t := l.info.TypeOf(stmt.Tag)
		tag := l.variable(types.NewVar(token.NoPos, nil, "", t))
		use := l.add(stmt, t, FormVariable{tag})
		set := ActionAssign{Targets: []*int{some(use)}, Values: []int{l.expression(stmt.Tag)}}
		parts = append(parts, l.addStatement(stmt, ActionDeclare{tag}), l.addStatement(stmt, set))
		test = func(value ast.Expr) int {
			return l.add(value, boolean, FormBinary{OperatorEqual, use, l.expression(value)})
		}
	}

	var chain *int
	bodies := l.clauseBodies(stmt.Body.List)
	for index, clause := range stmt.Body.List {
		if clause.(*ast.CaseClause).List == nil {
			chain = some(bodies[index])
		}
	}
	for index, clause := range slices.Backward(stmt.Body.List) {
		if values := clause.(*ast.CaseClause).List; values != nil {
			condition := test(values[0])
			for _, value := range values[1:] {
				condition = l.add(value, boolean, FormBinary{OperatorEither, condition, test(value)})
			}
			chain = some(l.addStatement(clause, ActionBranch{condition, bodies[index], chain}))
		}
	}
	if chain != nil {
		parts = append(parts, l.addStatement(stmt, ActionBreakable{*chain}))
	}
	return ActionBlock{parts}
}

// clauseBodies puts the next clause's body in place of each fallthrough.
func (l *lowering) clauseBodies(clauses []ast.Stmt) []int {
	bodies := make([]int, len(clauses))
	for index, clause := range slices.Backward(clauses) {
		var parts []int
		for _, stmt := range clause.(*ast.CaseClause).Body {
			if jump, ok := stmt.(*ast.BranchStmt); ok && jump.Tok == token.FALLTHROUGH {
				parts = append(parts, bodies[index+1])
			} else {
				parts = append(parts, l.statement(stmt))
			}
		}
		bodies[index] = l.addStatement(clause, ActionBlock{parts})
	}
	return bodies
}

// assignment declares the variables that are new, and then assigns the values if there are any.
func (l *lowering) assignment(node ast.Node, targets, values []ast.Expr) (parts []int) {
	var places []*int
	for _, target := range targets {
		name, isName := ast.Unparen(target).(*ast.Ident)
		if isName && name.Name == "_" {
			places = append(places, nil)
			continue
		}
		if isName && l.info.Defs[name] != nil {
			parts = append(parts, l.addStatement(name, ActionDeclare{l.variable(l.info.Defs[name])}))
		}
		places = append(places, some(l.expression(target)))
	}
	if len(values) == 0 {
		return parts
	}
	return append(parts, l.addStatement(node, ActionAssign{Targets: places, Values: l.expressions(values)}))
}

// update turns x += y into x = x + y, which is only the same if x has no call in it.
func (l *lowering) update(target ast.Expr, symbol token.Token, operand int) Action {
	if has(target, func(part ast.Expr) bool { _, isCall := part.(*ast.CallExpr); return isCall }) {
		return ActionUnsupported{symbol.String() + " with a call on its left"}
	}
	place := l.expression(target)
	value := l.add(target, l.info.TypeOf(target), FormBinary{operator(symbol), place, operand})
	return ActionAssign{Targets: []*int{some(place)}, Values: []int{value}}
}

// Expressions

func (l *lowering) add(node ast.Node, t types.Type, form Form) int {
	l.out.Expressions = append(l.out.Expressions, Expression{Form: form, Type: lowerType(t), HasInterface: l.hasInterface(t), Site: l.site(node)})
	return len(l.out.Expressions) - 1
}

func (l *lowering) expression(expr ast.Expr) int {
	return l.add(expr, l.info.TypeOf(expr), l.form(expr))
}

func (l *lowering) expressions(list []ast.Expr) (lowered []int) {
	for _, expr := range list {
		lowered = append(lowered, l.expression(expr))
	}
	return lowered
}

func (l *lowering) form(expr ast.Expr) Form {
	if value := l.info.Types[expr].Value; value != nil && value.Kind() != constant.Unknown {
		// Constants that are joined still make a packed word.
		if number, ok := constantForm(value).(FormInteger); ok && constant.Sign(value) >= 0 && isJoin(expr) {
			whole := l.add(expr, l.info.TypeOf(expr), number)
			return FormBinary{OperatorJoin, whole, whole}
		}
		return constantForm(value)
	}
	switch expr := expr.(type) {
	case *ast.ParenExpr:
		return l.form(expr.X)
	case *ast.Ident:
		return l.name(expr)
	case *ast.SelectorExpr:
		return l.selector(expr)
	case *ast.StarExpr:
		return FormFollow{l.expression(expr.X)}
	case *ast.IndexExpr:
		return FormIndex{Of: l.sequence(expr.X), At: l.expression(expr.Index)}
	case *ast.SliceExpr:
		if expr.Slice3 || (expr.Low != nil && !l.isZero(expr.Low)) {
			return FormUnsupported{"a slice that isn't x[:] or x[:n]"}
		}
		if expr.High == nil {
			return FormPrefix{Of: l.sequence(expr.X)}
		}
		return FormPrefix{Of: l.sequence(expr.X), End: some(l.expression(expr.High))}
	case *ast.UnaryExpr:
		switch expr.Op {
		case token.AND:
			return FormAddress{l.expression(expr.X)}
		case token.NOT:
			return FormInvert{l.expression(expr.X)}
		case token.XOR:
			return FormBinary{OperatorClear, l.add(expr, l.info.TypeOf(expr), FormInteger{-1}), l.expression(expr.X)}
		case token.ARROW:
			return FormUnsupported{"a channel"}
		}
		return FormBinary{operator(expr.Op), l.add(expr, l.info.TypeOf(expr), FormZero{}), l.expression(expr.X)}
	case *ast.BinaryExpr:
		return FormBinary{operator(expr.Op), l.expression(expr.X), l.expression(expr.Y)}
	case *ast.CompositeLit:
		return l.composite(expr)
	case *ast.CallExpr:
		return l.call(expr)
	case *ast.FuncLit:
		return FormUnsupported{"a function literal"}
	}
	return FormUnsupported{"this kind of expression"}
}

func isJoin(expr ast.Expr) bool {
	binary, ok := ast.Unparen(expr).(*ast.BinaryExpr)
	return ok && binary.Op == token.OR
}

func constantForm(value constant.Value) Form {
	switch value.Kind() {
	case constant.Bool:
		return FormBoolean{constant.BoolVal(value)}
	case constant.String:
		return FormLiteral{Text: value.ExactString(), Size: some(len(constant.StringVal(value)))}
	case constant.Int:
		if number, fits := constant.Int64Val(value); fits {
			return FormInteger{int(number)}
		}
	}
	return FormLiteral{Text: value.ExactString()}
}

func (l *lowering) isZero(expr ast.Expr) bool {
	value := l.info.Types[expr].Value
	return value != nil && constantForm(value) == FormInteger{0}
}

func operator(symbol token.Token) Operator {
	switch symbol {
	case token.ADD, token.ADD_ASSIGN, token.INC:
		return OperatorPlus
	case token.SUB, token.SUB_ASSIGN, token.DEC:
		return OperatorMinus
	case token.MUL, token.MUL_ASSIGN:
		return OperatorTimes
	case token.QUO, token.QUO_ASSIGN:
		return OperatorDivided
	case token.REM, token.REM_ASSIGN:
		return OperatorRemainder
	case token.EQL:
		return OperatorEqual
	case token.NEQ:
		return OperatorUnequal
	case token.LSS:
		return OperatorLess
	case token.LEQ:
		return OperatorAtMost
	case token.GTR:
		return OperatorGreater
	case token.GEQ:
		return OperatorAtLeast
	case token.LAND:
		return OperatorBoth
	case token.LOR:
		return OperatorEither
	case token.SHL, token.SHL_ASSIGN:
		return OperatorShiftLeft
	case token.SHR, token.SHR_ASSIGN:
		return OperatorShiftRight
	case token.AND, token.AND_ASSIGN:
		return OperatorMask
	case token.AND_NOT, token.AND_NOT_ASSIGN:
		return OperatorClear
	case token.OR, token.OR_ASSIGN:
		return OperatorJoin
	}
	return OperatorOther
}

func (l *lowering) name(name *ast.Ident) Form {
	switch object := l.info.ObjectOf(name).(type) {
	case *types.Nil:
		return FormNil{}
	case *types.Const: // It's worked out from an import.
		return FormGlobal{name.Name}
	case *types.Var:
		if form, ok := l.sentinels[object]; ok {
			return form
		}
		if object.Parent() == object.Pkg().Scope() {
			return FormGlobal{name.Name}
		}
		return FormVariable{l.variable(object)}
	}
	return FormUnsupported{name.Name + " as a value"}
}

func (l *lowering) selector(expr *ast.SelectorExpr) Form {
	if name := importedName(l.info, expr); name != "" {
		if isImportedError(name) {
			return FormSentinel{Name: name}
		}
		return FormGlobal{name}
	}
	selection := l.info.Selections[expr]
	if selection == nil || selection.Kind() != types.FieldVal {
		return FormUnsupported{types.ExprString(expr) + " as a value"}
	}
	field, _ := l.fields(expr.X, selection.Index())
	return l.out.Expressions[field].Form
}

// fields selects a path of fields, each given by its index, and follows pointers on the way.
func (l *lowering) fields(base ast.Expr, path []int) (int, types.Type) {
	position, t := l.expression(base), l.info.TypeOf(base)
	for _, index := range path {
		position, t = l.followed(base, position, t)
		field := t.Underlying().(*types.Struct).Field(index)
		name := FieldName{Owner: typeName(t), Name: field.Name()}
		position, t = l.add(base, field.Type(), FormField{Of: position, Name: name}), field.Type()
	}
	return position, t
}

// followed follows the value if it's a pointer, and otherwise leaves it alone.
func (l *lowering) followed(node ast.Node, position int, t types.Type) (int, types.Type) {
	if t != nil {
		if pointer, ok := t.Underlying().(*types.Pointer); ok {
			return l.add(node, pointer.Elem(), FormFollow{position}), pointer.Elem()
		}
	}
	return position, t
}

// sequence lowers something that has items. A pointer to an array stands for the array.
func (l *lowering) sequence(expr ast.Expr) int {
	position, _ := l.followed(expr, l.expression(expr), l.info.TypeOf(expr))
	return position
}

// ranged lowers what a loop ranges over. An array is copied first, but not one behind a pointer.
func (l *lowering) ranged(expr ast.Expr) int {
	position, t := l.followed(expr, l.expression(expr), l.info.TypeOf(expr))
	if t != l.info.TypeOf(expr) {
		if array, ok := t.Underlying().(*types.Array); ok {
			return l.add(expr, types.NewSlice(array.Elem()), FormPrefix{Of: position})
		}
	}
	return position
}

func (l *lowering) composite(literal *ast.CompositeLit) Form {
	t := l.info.TypeOf(literal)
	if t == nil {
		return FormUnsupported{"a literal of an imported type"}
	}
	switch shape := t.Underlying().(type) {
	case *types.Struct:
		var members []Member
		for index, element := range literal.Elts {
			name := FieldName{Owner: typeName(t)}
			if pair, ok := element.(*ast.KeyValueExpr); ok {
				name.Name, element = types.ExprString(pair.Key), pair.Value
			} else {
				name.Name = shape.Field(index).Name()
			}
			members = append(members, Member{Name: name, Value: l.expression(element)})
		}
		return FormMembers{members}
	case *types.Array, *types.Slice:
		// An item with a key is lowered as unsupported.
		return FormItems{l.expressions(literal.Elts)}
	}
	return FormUnsupported{"this kind of literal"}
}

func (l *lowering) call(call *ast.CallExpr) Form {
	callee := ast.Unparen(call.Fun)
	if l.info.Types[callee].IsType() && len(call.Args) == 1 {
		return FormConvert{l.expression(call.Args[0])}
	}
	if name := importedName(l.info, callee); name != "" {
		hasFormatter := slices.ContainsFunc(call.Args, func(argument ast.Expr) bool {
			return reachesFormatter(l.info.TypeOf(argument), map[types.Type]bool{})
		})
		return FormImportedCall{Function: name, Arguments: l.expressions(call.Args), HasFormatter: hasFormatter}
	}
	switch callee := callee.(type) {
	case *ast.Ident:
		switch object := l.info.Uses[callee].(type) {
		case *types.Builtin:
			return l.builtin(object.Name(), call)
		case *types.Func:
			return FormCall{Function: functionName(object), Arguments: l.expressions(call.Args)}
		}
	case *ast.SelectorExpr:
		if selection := l.info.Selections[callee]; selection != nil && selection.Kind() == types.MethodVal {
			arguments := append([]int{l.receiver(callee.X, selection)}, l.expressions(call.Args)...)
			return FormCall{Function: functionName(selection.Obj().(*types.Func)), Arguments: arguments}
		}
	}
	return FormUnsupported{"a call of " + types.ExprString(callee)}
}

func (l *lowering) receiver(base ast.Expr, method *types.Selection) int {
	position, t := l.fields(base, method.Index()[:len(method.Index())-1])
	wanted := method.Obj().(*types.Func).Signature().Recv().Type()
	if _, wantsPointer := wanted.Underlying().(*types.Pointer); !wantsPointer {
		position, _ = l.followed(base, position, t)
	} else if _, isPointer := t.Underlying().(*types.Pointer); !isPointer {
		position = l.add(base, wanted, FormAddress{position})
	}
	return position
}

func (l *lowering) builtin(name string, call *ast.CallExpr) Form {
	switch {
	case name == "new" && l.info.Types[call.Args[0]].IsType():
		return FormAddress{l.add(call, l.info.TypeOf(call.Args[0]), FormZero{})}
	case name == "make":
		return FormBuiltin{Function: name, Arguments: l.expressions(call.Args[1:])}
	case call.Ellipsis.IsValid():
		name += "..."
	}
	return FormBuiltin{Function: name, Arguments: l.expressions(call.Args)}
}

// Types

var sizes = types.SizesFor("gc", "amd64")

func lowerType(t types.Type) Type {
	if t == nil {
		return Type{Kind: KindImported{}}
	}
	if pointer, ok := t.Underlying().(*types.Pointer); ok {
		return Type{Kind: KindPointer{Target: kindOf(pointer.Elem())}, Name: typeName(t)}
	}
	return Type{Kind: kindOf(t), Name: typeName(t)}
}

func typeName(t types.Type) string {
	if pointer, ok := types.Unalias(t).(*types.Pointer); ok {
		t = pointer.Elem()
	}
	if named, ok := types.Unalias(t).(*types.Named); ok {
		return named.Obj().Name()
	}
	return ""
}

// hasInterface tells whether the type is an interface, or a struct or an array that may hold one.
func (l *lowering) hasInterface(t types.Type) bool {
	found, isKnown := l.interfaces[t]
	if isKnown || t == nil {
		return found
	}
	switch shape := t.Underlying().(type) {
	case *types.Interface:
		found = true
	case *types.Basic:
		found = shape.Kind() == types.Invalid
	case *types.Array:
		found = l.hasInterface(shape.Elem())
	case *types.Struct:
		for index := range shape.NumFields() {
			found = found || l.hasInterface(shape.Field(index).Type())
		}
	}
	l.interfaces[t] = found
	return found
}

// reachesFormatter tells whether fmt may call a method of such a value, or of a part of it. Those of
// numbers and strings don't count, since they're only given a copy.
func reachesFormatter(t types.Type, seen map[types.Type]bool) bool {
	if t == nil || seen[t] {
		return false
	}
	seen[t] = true

	var parts []types.Type
	switch shape := t.Underlying().(type) {
	case *types.Basic:
		return false
	case *types.Interface:
		return true
	case *types.Struct:
		for index := range shape.NumFields() {
			parts = append(parts, shape.Field(index).Type())
		}
	case *types.Map:
		parts = append(parts, shape.Key(), shape.Elem())
	case interface{ Elem() types.Type }:
		parts = append(parts, shape.Elem())
	}
	methods := types.NewMethodSet(t)
	for _, name := range []string{"String", "GoString", "Error", "Format"} {
		if methods.Lookup(nil, name) != nil {
			return true
		}
	}
	return slices.ContainsFunc(parts, func(part types.Type) bool { return reachesFormatter(part, seen) })
}

func kindOf(t types.Type) Kind {
	if _, ok := types.Unalias(t).(*types.TypeParam); ok {
		return KindOther{}
	}
	if types.Unalias(t) == types.Universe.Lookup("error").Type() {
		return KindError{}
	}
	switch t := t.Underlying().(type) {
	case *types.Basic:
		return basicKind(types.Default(t).(*types.Basic))
	case *types.Slice:
		if item, ok := t.Elem().Underlying().(*types.Basic); ok && item.Kind() == types.Byte {
			return KindByteSlice{}
		}
		return KindSlice{}
	case *types.Array:
		if t.Len() < 0 || t.Len() > 1<<56 { // Its length is an imported constant, or too large to be real.
			return KindImported{}
		}
		return KindArray{Length: int(t.Len())}
	case *types.Struct:
		return KindStruct{}
	case *types.Interface:
		return KindInterface{}
	}
	return KindOther{}
}

func basicKind(t *types.Basic) Kind {
	switch flags := t.Info(); {
	case t.Kind() == types.Invalid:
		return KindImported{}
	case flags&types.IsInteger != 0:
		return KindInteger{Bits: 8 * int(sizes.Sizeof(t)), IsSigned: flags&types.IsUnsigned == 0}
	case flags&types.IsFloat != 0:
		return KindFloat{}
	case flags&types.IsBoolean != 0:
		return KindBoolean{}
	case flags&types.IsString != 0:
		return KindString{}
	}
	return KindOther{}
}
